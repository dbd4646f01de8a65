.chores { margin-bottom: 1.25rem; max-width: 100% }

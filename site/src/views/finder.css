button[aria-pressed="true"] { background: var(--marking); color: #33280a }

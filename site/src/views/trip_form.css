.fields { display: flex; flex-wrap: wrap; gap: 0.25rem; margin-top: 0.4rem }
.fields button { padding-inline: 0.4rem; font-size: 0.75rem; color: var(--primary-text) }

.sheet-numbers { display: grid; grid-template-columns: repeat(auto-fill, minmax(2rem, 1fr)); gap: 0.25rem }
.sheet-numbers strong { grid-column: 1 / -1 }
.sheet-numbers button { width: 100%; height: 2.7rem; padding: 0; border: 1px solid var(--border); border-radius: 2px }
.sheet-numbers button[aria-pressed="true"] { background: var(--marking); color: #33280a; font-weight: 700 }

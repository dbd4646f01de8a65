.paste { width: min(42rem, 100vw - 2rem); max-width: none }
textarea { min-height: 8rem; max-height: 12rem; white-space: pre; tab-size: 24 }
.roles { display: grid; grid-template-columns: repeat(auto-fill, minmax(8.5rem, 1fr)); gap: 0.5rem }
.found:empty { display: none }

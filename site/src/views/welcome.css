.welcome { align-items: center; gap: 2rem }
.welcome h2 { font-size: clamp(2rem, 3.2vw, 2.6rem); line-height: 1.1 }
.welcome em { display: block; color: var(--primary-text) }
.welcome p { font-size: 1.05rem; line-height: 1.55 }

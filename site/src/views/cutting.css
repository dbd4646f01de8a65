.instructions { margin: 0; padding: 0; list-style: none; counter-reset: step }
.instructions li { margin: 0; counter-increment: step }
.instructions li + .starts-pile { margin-top: 0.7rem }
.starts-pile button { font-weight: 700 }
.done { color: var(--muted-foreground) }

button { display: flex; justify-content: start; gap: 0.6rem; width: 100%; padding: 0.25rem 0.5rem; border-radius: 0.4rem; text-align: start }
button::before { content: counter(step) / ""; min-width: 1.4rem; opacity: 0.7; font-weight: 400; text-align: end }
button[aria-current="true"] { background: var(--marking); color: #33280a }

@media (min-width: 62rem) {
  .stage { order: 1 }
}
.thick-piles { margin-bottom: 1.25rem }

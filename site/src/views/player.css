.player {
  display: block;
  margin: 0;
  overflow: hidden;
  border-radius: 0.75rem;
  background: #0f352d;
  box-shadow: var(--paper-shadow);
}

figcaption { display: flex; flex-wrap: wrap; gap: 0.5rem 1rem; align-items: center; margin: 0; padding: 0.9rem 1.25rem }

/* The caption has room for two lines of hint, so that the buttons stay still from step to step. */
.caption { display: grid; flex: 1 1 18rem; align-content: start; min-height: 5.75rem; color: #c6ddd6; font-size: 0.9rem }
.caption small { color: var(--marking) }
.caption strong { color: white; font-size: 1.2rem }

.controls { display: flex; gap: 0.4rem }
.controls button { background: #ffffff24; color: white }
.controls .play { min-width: 6rem; background: var(--marking); color: #33280a }

.chores { margin-bottom: 1.25rem; max-width: 100% }

/* There may be hundreds of slips to take back, which mustn't push the lost slips out of reach. */
.wrong-slips {
  max-height: min(22rem, 45dvh);
  overflow-y: auto;
  padding-inline-end: 0.5rem;
  scroll-padding-top: 2rem;
}

.wrong-slips h3 { position: sticky; top: 0; z-index: 1; background: var(--card) }

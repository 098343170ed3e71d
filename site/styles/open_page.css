/* An open page is a leaf that lies under the title, as wide as the notebook. On a phone it covers
   the pond as well, which leaves room to compare portraits. */
.pool header { anchor-name: --title }
.notebook { container-type: inline-size }

.notebook .open-page {
  inset: 0 0 0 auto;
  top: max(0px, anchor(--title bottom));
  display: flex;
  flex-direction: column;
  gap: 0;
  width: 100cqw;
  max-width: none;
  height: auto;
  min-height: 0;
  max-height: none;
  margin: 0;
  padding: 0;
  border: 0;
  border-radius: 0;
  background: var(--paper);
  color: var(--ink);
  box-shadow: none;
  animation: none;
  transition: none;
}

.open-page::backdrop { background: none; backdrop-filter: none }
.open-page > * { margin: 0; padding: var(--margin) }
.open-page .leaves { min-height: 9rem }

/* A scroll bar goes in the margin, or it would make one list's portraits smaller than another's. */
.notebook :is(.guessing, .open-page .leaves) { padding-inline-end: 0; scrollbar-width: thin }
:is(.guessing, .open-page .leaves) > * { width: calc(100cqw - 2 * var(--margin)) }

.visits { outline: none }
.visits .pages { margin-top: 0.8rem }

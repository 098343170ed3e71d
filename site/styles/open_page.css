/* An open page is a leaf that lies under the title, as wide as the notebook. On a phone it covers
   the pond as well, which leaves room to compare portraits. */
.pool header { anchor-name: --title }
.notebook { container-type: inline-size }

.notebook .open-page {
  inset: 0 0 0 auto;
  top: max(0px, anchor(--title bottom));
  display: flex;
  flex-direction: column;
  gap: 0;
  width: 100cqw;
  max-width: none;
  height: auto;
  min-height: 0;
  max-height: none;
  margin: 0;
  padding: 0;
  border: 0;
  border-radius: 0;
  background: var(--paper);
  color: var(--ink);
  box-shadow: none;
  animation: none;
  transition: none;
}

.open-page::backdrop { background: none; backdrop-filter: none }
.open-page > * { margin: 0; padding: var(--margin) }
.open-page .leaves { min-height: 8.5rem }

/* A scroll bar goes in the margin, or it would make one list's portraits smaller than another's. */
.notebook :is(.guessing, .open-page .leaves) { padding-inline-end: 0; scrollbar-width: thin }
:is(.guessing, .open-page .leaves) > * { width: calc(100cqw - 2 * var(--margin)) }

.visits, .matching { outline: none }
.visits .pages { margin-top: 0.8rem }
.visits button { height: 2.6rem; margin-bottom: 0.4rem; padding: 0 }

/* This has the pages' columns, so the portrait that's being matched is the same size as theirs. */
.open-page .matching { padding-bottom: 0; border-bottom: 1px solid var(--rule); row-gap: 0 }
.question { grid-column: 2 / -1; display: grid; align-content: space-between; padding-left: 0.3rem }
.question span { white-space: nowrap }
.question .row { --gap: 0.4rem }
.question button { height: 2.6rem; padding-inline: 0.6rem }

/* Room is kept for a refusal, so that it doesn't move the pages under the pointer. */
.refusal { grid-column: 1 / -1; display: grid; align-items: center; min-height: 3rem }
.refusal p { color: var(--primary-text); font-weight: 600; line-height: 1.2; animation: appear 0.2s }
.choices { scroll-padding-block: 0.5rem }

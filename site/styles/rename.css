/* The field for a name lies over the foot of the notebook, so that the fish stay in sight. It grows
   upward, so a refusal doesn't move the buttons under the pointer. */
.notebook .rename {
  inset: auto 0 0 auto;
  display: grid;
  grid-template-columns: minmax(0, 1fr);
  gap: 0.3rem;
  width: 100cqw;
  max-width: none;
  margin: 0;
  padding: 0.8rem var(--margin);
  border: 0;
  border-radius: 0;
  background: var(--paper-shade);
  color: var(--ink);
  box-shadow: 0 -0.2rem 0.8rem #04140e55;
  animation: none;
  transition: none;
}

.rename::backdrop { background: none; backdrop-filter: none }
.rename > * { margin: 0 }
.rename .refusal { min-height: 0 }
.rename form { display: flex; flex-flow: row nowrap; gap: 0.4rem; max-width: none }
.rename :is(input, button) { height: 2.6rem; padding-inline: 0.6rem }

/* A phone zooms in on a field whose letters are under 16 pixels. */
.rename input { flex: 1; min-width: 0; font-size: 1.1rem }

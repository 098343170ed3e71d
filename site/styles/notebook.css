/* The notebook, from the welcome to the guess. */
.notebook {
  --margin: 1.5rem;
  grid-area: notebook;
  position: relative;
  display: flex;
  flex-direction: column;
  min-height: 0;
  background: var(--paper);
  color: var(--ink);
  box-shadow: 0 0 2rem #04140e99;
}

.notebook > * { padding: var(--margin) }
.notebook :is(h2, h3, h4, p, ol, dl, dd, figure) { margin: 0 }
.notebook :is(h2, h3) { font-family: var(--font-heading) }
.notebook h2 { font-size: 1.5rem; font-weight: 600; line-height: 1.15 }

/* Wherever a name is shown, it keeps its spaces, and runs on to another line if it has to. */
.notebook :is(.called, .page b, h2, .mix-up, .refusal) {
  min-width: 0;
  white-space: pre-wrap;
  overflow-wrap: anywhere;
}

.notebook footer {
  display: flex;
  gap: 0.6rem;
  padding-block: 0.8rem;
  border-top: 1px solid var(--rule);
}

.notebook footer button { height: 2.9rem; font-size: 1rem }
.notebook footer button:last-child { flex: 1 }

/* Notices keep above the footer's buttons. */
.toasts { --toasts-inset: auto 1rem 5rem auto }

/* The part of the notebook that scrolls. */
.leaves { position: relative; flex: 1; min-height: 0; overflow-y: auto }

.welcome { display: grid; gap: 1.1rem; align-content: safe center }
.welcome h2 { font-size: 2rem }
.welcome ol { display: grid; gap: 0.5rem; padding-left: 1.3rem }
.welcome li::marker { color: var(--primary-text); font-weight: 700 }

.sites { display: grid; gap: 0.5rem }

.site {
  display: flex;
  align-items: center;
  justify-content: start;
  gap: 0.9rem;
  padding: 0.45rem;
  line-height: 1.3;
  text-align: start;
}

.site b { font-family: var(--font-heading); font-size: 1.15rem }
.site small { display: block; color: var(--faint-ink) }
.pair { display: grid; flex: none; grid-template-columns: 3.9rem 3.9rem; gap: 0.25rem }

:is(.site, .riser) { border: 2px solid var(--rule); border-radius: var(--radius) }
:is(.site, .riser):hover { background: #fffdf6 }
:is(.site, .riser)[aria-pressed="true"] { border-color: var(--ink); background: #fffdf6 }

/* Calling the fish */
.notebook .calls { display: grid; gap: 0.8rem; padding-bottom: 0.2rem }
.progress { display: flex; align-items: center; justify-content: space-between; gap: 1rem }
.flakes { display: flex; gap: 0.3rem }

.flakes i {
  width: 0.55rem;
  height: 0.55rem;
  border-radius: 2px 5px;
  background: var(--rule);
  rotate: 20deg;
}

.flakes .thrown { background: var(--primary) }
.prompt { display: flex; align-items: center; justify-content: space-between; gap: 0.8rem }
.prompt p { font-weight: 600; line-height: 1.25 }
.prompt button { flex: none; height: 2.6rem }
.hint { padding-top: 0.8rem; color: var(--faint-ink); font-style: italic }

.risers { display: grid; grid-template-columns: repeat(3, minmax(0, 1fr)); gap: 0.5rem }

.riser {
  position: relative;
  display: flex;
  align-items: center;
  justify-content: start;
  gap: 0.5rem;
  min-height: 3.1rem;
  padding: 0 0.55rem;
  font-weight: 600;
  line-height: 1.15;
  text-align: start;
}

.riser small { display: block; color: var(--faint-ink); font-size: 0.75rem; font-weight: 400 }
.riser[aria-pressed="true"] .letter { background: var(--gold); color: var(--ink) }

.letter {
  display: grid;
  flex: none;
  place-items: center;
  width: 1.7rem;
  height: 1.7rem;
  border-radius: 50%;
  background: var(--deep-water);
  color: #fffbe9;
  font-weight: 700;
}

.notebook .keys {
  padding-block: 0.4rem;
  color: var(--faint-ink);
  font-size: 0.8rem;
  text-align: center;
}

.keys > kbd { margin-left: 0.2rem }
.keys > kbd:nth-child(n + 4) { margin-left: 1rem }

.calls + .leaves { padding-top: 0.6rem }
.pages { display: grid; grid-template-columns: repeat(auto-fill, minmax(5.6rem, 1fr)); gap: 0.6rem }

.page {
  position: relative;
  display: grid;
  grid-template-columns: minmax(0, 1fr);
  gap: 0.15rem;
  align-content: start;
  text-align: center;
}

.page b { font-family: var(--font-heading); font-size: 1rem }

.page .letter {
  position: absolute;
  inset: -0.35rem -0.35rem auto auto;
  border: 2px solid var(--paper);
}

.page.fresh { animation: appear 0.35s }
button.page:hover .portrait { outline: 3px solid var(--gold) }

/* The guess */
.guessing, .verdict {
  display: grid;
  grid-template-columns: minmax(0, 1fr);
  gap: 1rem;
  align-content: start;
}

.guess { display: flex; flex-flow: row wrap; gap: 0.8rem; margin-bottom: 0.4rem }
.guess :is(button, input) { height: 3.2rem }
.guess .primary { flex: 1 0 auto; font-size: 1rem }
.stepper { display: flex; gap: 0.3rem }
.stepper button { width: 3.2rem }
.stepper input { width: 4.5rem; font: 600 1.8rem var(--font-heading); text-align: center }
.page small { margin-top: -0.2rem; color: var(--faint-ink); font-size: 0.8rem; line-height: 1.2 }
.notebook .corrections { align-items: center; justify-content: space-between; line-height: 1.2 }
.notebook footer.corrections button { flex: none }
.corrections small { display: block; color: var(--faint-ink) }

.portrait {
  display: block;
  width: 100%;
  aspect-ratio: 3 / 4;
  border-radius: 8px;
  background: radial-gradient(#4b8566, var(--water));
}

.portrait.pencil { background: var(--paper-shade) }

@keyframes appear { from { opacity: 0; translate: 0 0.5rem } }

@import "stet/look";

@palette { color: #c8481a; gray: warm }

:root {
  --font-heading: "Iowan Old Style", "Palatino Linotype", Palatino, Charter, Georgia, serif;
  --font-size: 15px;
  --radius: 10px;
  --paper: #faf4e4;
  --paper-shade: #efe6cf;
  --rule: #dccfae;
  --ink: #2b2a22;
  --faint-ink: #6a6450;
  --water: #35684f;
  --deep-water: #143628;
  --gold: #ffd166;
  --margin: 1.5rem;
}

.toasts { --toasts-inset: auto 1rem 5rem auto }

body { background: var(--deep-water) }

/* The pond fills the window, with the notebook beside it, or under it on a tall screen. */
.game {
  display: grid;
  grid-template: minmax(0, 1fr) / minmax(0, 1fr) clamp(21rem, 37vw, 36rem);
  height: 100dvh;
}

.pool { position: relative; overflow: hidden; background: var(--water) }
.water, .water canvas { position: absolute; inset: 0; width: 100%; height: 100% }
.water { cursor: pointer; -webkit-tap-highlight-color: transparent }
.pool .bed { object-fit: cover }

.pool header {
  position: absolute;
  inset: 1.1rem auto auto 1.4rem;
  color: #fffbe9;
  text-shadow: 0 1px 8px #0c2a20;
  pointer-events: none;
}

.pool p { margin: 0; font-size: 0.9rem; opacity: 0.85 }
.pool h1 { margin: 0; font-size: 1.8rem; font-weight: 600; line-height: 1.15 }

.pool .invitation {
  position: absolute;
  inset: 50% 0 auto;
  color: #fffbe9;
  font: italic 1.3rem / 0 var(--font-heading);
  text-align: center;
  text-shadow: 0 1px 8px #0c2a20;
  pointer-events: none;
}

.notebook {
  position: relative;
  display: flex;
  flex-direction: column;
  min-height: 0;
  background: var(--paper);
  color: var(--ink);
  box-shadow: 0 0 2rem #04140e99;
}

.notebook > * { padding: var(--margin) }
.notebook :is(h2, h3, h4, p, ol, dl, dd, figure) { margin: 0 }
.notebook :is(h2, h3) { font-family: var(--font-heading) }
.notebook h2 { font-size: 1.5rem; font-weight: 600; line-height: 1.15 }
.notebook footer { display: flex; gap: 0.6rem; padding-block: 0.8rem; border-top: 1px solid var(--rule) }
.notebook footer button { height: 2.9rem; font-size: 1rem }
.notebook footer button:last-child { flex: 1 }

/* The part of the notebook that scrolls. */
.leaves { position: relative; flex: 1; min-height: 0; overflow-y: auto }

.welcome { display: grid; gap: 1.1rem; align-content: safe center }
.welcome h2 { font-size: 2rem }
.welcome ol { display: grid; gap: 0.5rem; padding-left: 1.3rem }
.welcome li::marker { color: var(--primary-text); font-weight: 700 }

.sites { display: grid; gap: 0.5rem }
.site { display: flex; align-items: center; justify-content: start; gap: 0.9rem; padding: 0.45rem; line-height: 1.3; text-align: start }
.site b { font-family: var(--font-heading); font-size: 1.15rem }
.site small { display: block; color: var(--faint-ink) }
.pair { display: grid; flex: none; grid-template-columns: 3.9rem 3.9rem; gap: 0.25rem }

:is(.site, .riser) { border: 2px solid var(--rule); border-radius: var(--radius) }
:is(.site, .riser):hover { background: #fffdf6 }
:is(.site, .riser)[aria-pressed="true"] { border-color: var(--ink); background: #fffdf6 }

/* Calling the fish */
.notebook .calls { display: grid; gap: 0.8rem; padding-bottom: 0.2rem }
.progress { display: flex; align-items: center; justify-content: space-between; gap: 1rem }
.flakes { display: flex; gap: 0.3rem }
.flakes i { width: 0.55rem; height: 0.55rem; border-radius: 2px 5px; background: var(--rule); rotate: 20deg }
.flakes .thrown { background: var(--primary) }
.prompt { display: flex; align-items: center; justify-content: space-between; gap: 0.8rem }
.prompt p { font-weight: 600; line-height: 1.25 }
.prompt button { flex: none; height: 2.6rem }
.hint { padding-top: 0.8rem; color: var(--faint-ink); font-style: italic }

.risers { display: grid; grid-template-columns: repeat(3, minmax(0, 1fr)); gap: 0.5rem }

.riser {
  position: relative;
  display: flex;
  align-items: center;
  justify-content: start;
  gap: 0.5rem;
  height: 3.1rem;
  padding: 0 0.55rem;
  font-weight: 600;
  line-height: 1.15;
  text-align: start;
}

.riser small { display: block; color: var(--faint-ink); font-size: 0.75rem; font-weight: 400 }
.riser[aria-pressed="true"] .letter { background: var(--gold); color: var(--ink) }

.letter {
  display: grid;
  flex: none;
  place-items: center;
  width: 1.7rem;
  height: 1.7rem;
  border-radius: 50%;
  background: var(--deep-water);
  color: #fffbe9;
  font-weight: 700;
}

.notebook .keys { padding-block: 0.4rem; color: var(--faint-ink); font-size: 0.8rem; text-align: center }
.keys > kbd { margin-left: 0.2rem }
.keys > kbd:nth-child(n + 4) { margin-left: 1rem }

.calls + .leaves { padding-top: 0.6rem }
.pages { display: grid; grid-template-columns: repeat(auto-fill, minmax(5.6rem, 1fr)); gap: 0.6rem }
.page { position: relative; display: grid; grid-template-columns: minmax(0, 1fr); gap: 0.15rem; align-content: start; text-align: center }
.page b { font-family: var(--font-heading); font-size: 1rem }
.page .letter { position: absolute; inset: -0.35rem -0.35rem auto auto; border: 2px solid var(--paper) }
.page.fresh { animation: appear 0.35s }
button.page:hover .portrait { outline: 3px solid var(--gold) }

/* The guess */
.guessing, .verdict { display: grid; grid-template-columns: minmax(0, 1fr); gap: 1rem; align-content: start }
.guess { display: flex; flex-flow: row wrap; gap: 0.8rem; margin-bottom: 0.4rem }
.guess :is(button, input) { height: 3.2rem }
.guess .primary { flex: 1 0 auto; font-size: 1rem }
.stepper { display: flex; gap: 0.3rem }
.stepper button { width: 3.2rem }
.stepper input { width: 4.5rem; font: 600 1.8rem var(--font-heading); text-align: center }
.page small { margin-top: -0.2rem; color: var(--faint-ink); font-size: 0.8rem; line-height: 1.2 }

/* The verdict */
.verdict { outline: none; animation: come-clear 2s ease-in }
.verdict > header { display: grid; gap: 0.3rem }
.verdict > header h2 { font-size: 2rem }

.verdict section { display: grid; gap: 0.7rem; padding-top: 1rem; border-top: 1px solid var(--rule) }
.verdict h3 { font-size: 1.3rem }

.stars { display: flex; flex-wrap: wrap; justify-content: space-evenly; gap: 0.3rem 0.8rem; margin: 0; padding: 0; list-style: none }
.stars li { position: relative; display: flex; align-items: center; gap: 0.3rem; margin: 0; color: var(--faint-ink); font-size: 0.9rem }
.stars li:not(.earned) { text-decoration: line-through #6a645088 }
.stars .earned { color: var(--ink); font-weight: 600 }
.stars svg { width: 1.3rem; height: 1.3rem }
.best { display: inline-flex; gap: 0.1rem; margin-left: 0.5rem }
:is(.stars, .best) svg { color: #b9ab88 }
:is(.stars, .best) .earned svg { color: #b97d0a; fill: var(--gold) }

.yours { --mark: #b93a14 }
.perfect { --mark: #2f6f52 }
.truth { --mark: var(--ink) }

.figures { display: grid; grid-template-columns: 1fr 1.3fr 1fr; gap: 0.5rem }
.figures div { display: flex; flex-direction: column-reverse; justify-content: start; padding: 0.6rem 0.3rem; border: 1px solid var(--rule); border-radius: var(--radius); background: #fffdf6; text-align: center }
.figures dd { color: var(--mark); font: 600 2.4rem / 1.1 var(--font-heading) }
.figures dt { color: var(--faint-ink); font-size: 0.85rem; line-height: 1.2 }

.chart { display: flex; height: 5rem; margin: 1.6rem 0.8rem 2.9rem; border-bottom: 1px solid var(--faint-ink) }
.column { position: relative; display: flex; flex: 1; align-items: end; justify-content: center; min-width: 0 }
.column i { width: 82%; border-radius: 3px 3px 0 0; background: #b9c9a8 }
.column.plausible i { background: #2f6f52 }
.column span { position: absolute; font-size: 0.8rem; line-height: 1.25rem }
.tick { top: calc(100% + 0.1rem); color: var(--faint-ink) }
.pin { padding: 0 0.45rem; border-radius: 1rem; background: var(--mark); color: #fff; font-weight: 600 }
.pin::after { content: ""; position: absolute; left: calc(50% - 1px) }
.pin.yours { bottom: calc(100% + 0.3rem) }
.pin.yours::after { top: 100%; height: 5.3rem; border-left: 2px dotted var(--mark) }
.pin.truth { top: calc(100% + 1.65rem) }
.pin.truth::after { bottom: 100%; height: 0.35rem; border-left: 2px solid var(--mark) }

/* The album's snapshots are stuck in a little askew. */
.mix-up { display: flex; flex-wrap: wrap; align-items: center; gap: 0.7rem; padding: 1rem; border-radius: var(--radius); background: var(--paper-shade) }
.mix-up hgroup { flex: 1 1 7.5rem }
.mix-up p { color: var(--ink); font-size: 0.95rem }
.mix-up h4 { color: var(--primary-text); font-size: 1rem; font-weight: 700 }
.snapshots { display: flex; flex-wrap: wrap; gap: 0.8rem }
.snapshots figure { width: 7.2rem; padding: 0.4rem; background: #fffdf8; box-shadow: 0 1px 4px #2b2a2240; rotate: -1.5deg }
.snapshots figure:nth-child(even) { rotate: 1.5deg }
.snapshots .portrait { border-radius: 2px }
.snapshots figcaption { display: grid; margin-top: 0.3rem; color: var(--ink); line-height: 1.2; text-align: center }
.snapshots b { font-family: var(--font-heading); font-size: 0.95rem }
.snapshots small { color: var(--faint-ink); font-size: 0.8rem }

/* The answer comes into focus as the water clears, rather than spoiling it. */
@keyframes come-clear { from, 35% { opacity: 0.1; filter: blur(14px) } }
@keyframes appear { from { opacity: 0; translate: 0 0.5rem } }

.portrait { display: block; width: 100%; aspect-ratio: 3 / 4; border-radius: 8px; background: radial-gradient(#4b8566, var(--water)) }
.portrait.pencil { background: var(--paper-shade) }

@media (max-aspect-ratio: 1/1) {
  .game { grid-template: min(42dvh, 100vw) minmax(0, 1fr) / minmax(0, 1fr) }
  .pool header { inset: 0.6rem auto auto 0.8rem }
  .pool h1 { font-size: 1.1rem }
  .pool header p { font-size: 0.75rem }
}

@media (max-width: 56rem), (max-height: 36rem) {
  :root { --margin: 0.8rem }
  .notebook h2 { font-size: 1.15rem }
  .welcome h2, .verdict > header h2 { font-size: 1.45rem }
  .notebook .calls { gap: 0.4rem; padding-top: 0.6rem }
  .notebook footer { padding-block: 0.5rem }
  .notebook footer button { height: 2.6rem }
  .riser { height: 2.6rem; gap: 0.35rem; padding: 0 0.35rem; font-size: 0.9rem }
  .pages { grid-template-columns: repeat(auto-fill, minmax(4.2rem, 1fr)); gap: 0.4rem }
  .page b { font-size: 0.85rem; line-height: 1.2 }
  .keys { display: none }
  .stars { justify-content: space-between; gap: 0.3rem }
  .stars li { gap: 0.2rem; font-size: 0.78rem }
  .stars svg { width: 1rem; height: 1rem }
}

@media (hover: none) {
  .keys { display: none }
}

@media (prefers-reduced-motion: reduce) {
  .page.fresh, .verdict { animation: none }
}

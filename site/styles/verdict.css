/* The verdict, with its stars, its chart and the album. */
.verdict { outline: none; animation: come-clear 2s ease-in }
.verdict > header { display: grid; gap: 0.3rem }
.verdict > header h2 { font-size: 2rem }

.verdict section {
  display: grid;
  gap: 0.7rem;
  padding-top: 1rem;
  border-top: 1px solid var(--rule);
}

.verdict h3 { font-size: 1.3rem }

.stars {
  display: flex;
  flex-wrap: wrap;
  justify-content: space-evenly;
  gap: 0.3rem 0.8rem;
  margin: 0;
  padding: 0;
  list-style: none;
}

.stars li {
  position: relative;
  display: flex;
  align-items: center;
  gap: 0.3rem;
  margin: 0;
  color: var(--faint-ink);
  font-size: 0.9rem;
}

.stars li:not(.earned) { text-decoration: line-through #6a645088 }
.stars .earned { color: var(--ink); font-weight: 600 }
.stars svg { width: 1.3rem; height: 1.3rem }
.best { display: inline-flex; gap: 0.1rem; margin-left: 0.5rem }
:is(.stars, .best) svg { color: #b9ab88 }
:is(.stars, .best) .earned svg { color: #b97d0a; fill: var(--gold) }

.yours { --mark: #b93a14 }
.perfect { --mark: #2f6f52 }
.truth { --mark: var(--ink) }

.figures { display: grid; grid-template-columns: 1fr 1.3fr 1fr; gap: 0.5rem }

.figures div {
  display: flex;
  flex-direction: column-reverse;
  justify-content: start;
  padding: 0.6rem 0.3rem;
  border: 1px solid var(--rule);
  border-radius: var(--radius);
  background: #fffdf6;
  text-align: center;
}

.figures dd { color: var(--mark); font: 600 2.4rem / 1.1 var(--font-heading) }
.figures dt { color: var(--faint-ink); font-size: 0.85rem; line-height: 1.2 }

.chart {
  display: flex;
  height: 5rem;
  margin: 1.6rem 0.8rem 2.9rem;
  border-bottom: 1px solid var(--faint-ink);
}

.column {
  position: relative;
  display: flex;
  flex: 1;
  align-items: end;
  justify-content: center;
  min-width: 0;
}

.column i { width: 82%; border-radius: 3px 3px 0 0; background: #b9c9a8 }
.column.plausible i { background: #2f6f52 }
.column span { position: absolute; font-size: 0.8rem; line-height: 1.25rem }
.tick { top: calc(100% + 0.1rem); color: var(--faint-ink) }

.pin {
  padding: 0 0.45rem;
  border-radius: 1rem;
  background: var(--mark);
  color: #fff;
  font-weight: 600;
}

.pin::after { content: ""; position: absolute; left: calc(50% - 1px) }
.pin.yours { bottom: calc(100% + 0.3rem) }
.pin.yours::after { top: 100%; height: 5.3rem; border-left: 2px dotted var(--mark) }
.pin.truth { top: calc(100% + 1.65rem) }
.pin.truth::after { bottom: 100%; height: 0.35rem; border-left: 2px solid var(--mark) }

/* The album's snapshots are stuck in a little askew. */
.mix-up {
  display: flex;
  flex-wrap: wrap;
  align-items: center;
  gap: 0.7rem;
  padding: 1rem;
  border-radius: var(--radius);
  background: var(--paper-shade);
}

.mix-up hgroup { flex: 1 1 7.5rem }
.mix-up p { color: var(--ink); font-size: 0.95rem }
.mix-up h4 { color: var(--primary-text); font-size: 1rem; font-weight: 700 }
.snapshots { display: flex; flex-wrap: wrap; gap: 0.8rem }

.snapshots figure {
  width: 7.2rem;
  padding: 0.4rem;
  background: #fffdf8;
  box-shadow: 0 1px 4px #2b2a2240;
  rotate: -1.5deg;
}

.snapshots figure:nth-child(even) { rotate: 1.5deg }
.snapshots .portrait { border-radius: 2px }

.snapshots figcaption {
  display: grid;
  margin-top: 0.3rem;
  color: var(--ink);
  line-height: 1.2;
  text-align: center;
}

.snapshots b { font-family: var(--font-heading); font-size: 0.95rem }
.snapshots small { color: var(--faint-ink); font-size: 0.8rem }

/* The answer comes into focus as the water clears, rather than spoiling it. */
@keyframes come-clear { from, 35% { opacity: 0.1; filter: blur(14px) } }

/* The pond fills the window, with the notebook beside it, or under it on a tall or narrow screen.
   A window that's too short for them scrolls. */
.game {
  display: grid;
  grid-template: minmax(0, 1fr) / minmax(0, 1fr) clamp(21rem, 37vw, 36rem);
  height: max(100dvh, 20rem);
}

/* The pond, and the words that float on it. */
.pool { position: relative; overflow: hidden; background: var(--water) }
.water, .water canvas { position: absolute; inset: 0; width: 100%; height: 100% }
.water { cursor: pointer; -webkit-tap-highlight-color: transparent }
.pool .bed { object-fit: cover }

.pool header {
  position: absolute;
  inset: 1.1rem auto auto 1.4rem;
  color: #fffbe9;
  text-shadow: 0 1px 8px #0c2a20;
  pointer-events: none;
}

.pool p { margin: 0; font-size: 0.9rem; opacity: 0.85 }
.pool h1 { margin: 0; font-size: 1.8rem; font-weight: 600; line-height: 1.15 }

.pool .invitation {
  position: absolute;
  inset: 50% 0 auto;
  color: #fffbe9;
  font: italic 1.3rem / 0 var(--font-heading);
  text-align: center;
  text-shadow: 0 1px 8px #0c2a20;
  pointer-events: none;
}

/* The pond fills the window, with the notebook beside it, or under it on a tall or narrow screen.
   A window that's too short for them scrolls. A fish may swim anywhere, so the title stays off the
   water, and takes its room from the notebook. */
.game {
  display: grid;
  grid-template:
    "water title" auto
    "water notebook" minmax(0, 1fr)
    / minmax(0, 1fr) clamp(21rem, 37vw, 36rem);
  height: max(100dvh, 20rem);
}

/* The pond, its title, and the invitation that floats on it. */
.pool { display: contents }

.water {
  grid-area: water;
  position: relative;
  background: var(--water);
  cursor: pointer;
  -webkit-tap-highlight-color: transparent;
}

.water canvas { position: absolute; inset: 0; width: 100%; height: 100% }
.pool .bed { object-fit: cover }

.pool header {
  grid-area: title;
  z-index: 1;
  display: flex;
  flex-wrap: wrap;
  align-items: baseline;
  justify-content: space-between;
  gap: 0 0.6rem;
  padding: 0.6rem 1.5rem;
  background: var(--deep-water);
  color: #fffbe9;
}

.pool p { margin: 0; font-size: 0.9rem; opacity: 0.85 }
.pool h1 { margin: 0; font-size: 1.4rem; font-weight: 600; line-height: 1.15 }

.pool .invitation {
  grid-area: water;
  position: relative;
  align-self: center;
  color: #fffbe9;
  font: italic 1.3rem var(--font-heading);
  text-align: center;
  text-shadow: 0 1px 8px #0c2a20;
  pointer-events: none;
}

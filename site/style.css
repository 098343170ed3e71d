@import "stet/look";

@palette { color: #c8481a; gray: warm }

:root {
  --font-heading: "Iowan Old Style", "Palatino Linotype", Palatino, Charter, Georgia, serif;
  --radius: 10px;
  --paper: #faf4e4;
  --paper-shade: #efe6cf;
  --rule: #dccfae;
  --ink: #2b2a22;
  --faint-ink: #6a6450;
  --water: #35684f;
  --deep-water: #143628;
  --gold: #ffd166;
}

body { background: var(--deep-water) }

/* The pond fills the window, with the notebook beside it, or under it on a tall screen. */
.game {
  display: grid;
  grid-template: minmax(0, 1fr) / minmax(0, 1fr) clamp(21rem, 37vw, 36rem);
  height: 100dvh;
}

.pool { position: relative; overflow: hidden; background: var(--water) }
.pool canvas { position: absolute; inset: 0; width: 100%; height: 100% }
.pool .bed { object-fit: cover }

.pool header {
  position: absolute;
  inset: 1.1rem auto auto 1.4rem;
  color: #fffbe9;
  text-shadow: 0 1px 8px #0c2a20;
  pointer-events: none;
}

.pool h1 { font-size: 1.8rem; font-weight: 600; line-height: 1.15 }

.notebook {
  position: relative;
  display: flex;
  flex-direction: column;
  min-height: 0;
  background: var(--paper);
  color: var(--ink);
  box-shadow: 0 0 2rem #04140e99;
}

.portrait { display: block; width: 100%; border-radius: 8px; background: radial-gradient(#4b8566, var(--water)) }
.portrait.pencil { background: var(--paper-shade) }

@media (max-aspect-ratio: 1/1) {
  .game { grid-template: min(42dvh, 100vw) minmax(0, 1fr) / minmax(0, 1fr) }
  .pool header { inset: 0.6rem auto auto 0.8rem }
  .pool h1 { font-size: 1.1rem }
}

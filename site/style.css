@import "stet/look";
@import "./styles/pool.css";
@import "./styles/notebook.css";
@import "./styles/open_page.css";
@import "./styles/rename.css";
@import "./styles/verdict.css";
@import "./styles/devices.css";

@palette { color: #c8481a; gray: warm }

:root {
  --font-heading: "Iowan Old Style", "Palatino Linotype", Palatino, Charter, Georgia, serif;
  --font-size: 15px;
  --radius: 10px;
  --paper: #faf4e4;
  --paper-shade: #efe6cf;
  --rule: #dccfae;
  --ink: #2b2a22;
  --faint-ink: #6a6450;
  --water: #35684f;
  --deep-water: #143628;
  --gold: #ffd166;
}

body { background: var(--deep-water) }

@import "stet/look";

/* The build works out the page's colors from this one. `stet doc PAGE-PARTS.look` has the other settings, and the classes. */
@palette { color: #2a5bd7 }

.portrait { width: 150px; background: #3f7560; border-radius: 10px }
.portrait.pencil { background: #e9dfc6 }

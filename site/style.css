@import "stet/look";

@palette { color: #f2b63d; gray: warm }

:root {
  --font-heading: "Iowan Old Style", "Palatino Linotype", Palatino, Georgia, serif;
  --radius: 10px;
  --night: #231517;
  --lacquer: #352022;
  --paper: #fbf1dc;
  --gold: #f2c261;
  --tea: #24485a;
}

body { background: var(--night); color: var(--paper) }
dialog { width: min(44rem, 100vw - 1.5rem); background: var(--lacquer) }

.cloth-jade { --cloth: #17805c }
.cloth-chili { --cloth: #cf3526 }
.cloth-ginger { --cloth: #ad6400 }
.cloth-plum { --cloth: #96409a }
.cloth-indigo { --cloth: #3c5cc4 }

/* When the room is turned on its side, faces and words are turned back. */
.sideways { rotate: -90deg }
.sideways .upright { rotate: 90deg }

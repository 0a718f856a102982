@import "stet/look";

@palette { color: #b4500f; gray: warm; buttons: ink }

:root {
  --paper: #f3ead3;
  --sepia: #3d3024;
  --font-sans: "Iowan Old Style", "Palatino Linotype", Palatino, Georgia, "Liberation Serif", serif;
  --font-heading: var(--font-sans);
}

html, body { height: 100%; margin: 0; overflow: hidden; }
main { position: fixed; inset: 0; display: grid; color: var(--sepia); background: var(--paper); }

.chart { position: relative; overflow: hidden; }
.chart canvas { position: absolute; inset: 0; width: 100%; height: 100%; touch-action: none; }
.chart .alert { position: absolute; inset: 40% 1rem auto; }
.chart canvas { cursor: crosshair; }
.chart canvas.movable { cursor: grab; }
.chart canvas.touchable { cursor: pointer; }

.brush-ring {
  position: absolute; aspect-ratio: 1; translate: -50% -50%; pointer-events: none;
  border: 1px dashed var(--sepia); border-radius: 50%; box-shadow: 0 0 0 1px #fff6;
}

.tools {
  position: absolute; left: 1rem; bottom: 1rem; display: grid; grid-template-columns: repeat(3, 1fr);
  gap: 2px; padding: 4px; background: var(--paper); border: 1px solid var(--sepia); border-radius: 6px;
  box-shadow: 0 2px 10px #3d302426;
}
.tools button {
  flex-direction: column; gap: 2px; height: auto; padding: 0.45rem 0.5rem 0.3rem;
  font-size: 0.85rem; color: inherit;
}
.tools button svg { width: 1.35rem; height: 1.35rem; }
.tools button[aria-pressed="true"] { color: var(--paper); background: var(--sepia); }

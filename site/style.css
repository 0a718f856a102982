@import "stet/look";

@palette { color: #b4500f; gray: warm; buttons: ink }

:root {
  --paper: #f3ead3;
  --sepia: #3d3024;
  --font-sans: "Iowan Old Style", "Palatino Linotype", Palatino, Georgia, "Liberation Serif", serif;
  --font-heading: var(--font-sans);
}

html, body { height: 100%; margin: 0; overflow: hidden; }
main { position: fixed; inset: 0; display: grid; color: var(--sepia); background: var(--paper); }

.chart { position: relative; overflow: hidden; }
.chart canvas { position: absolute; inset: 0; width: 100%; height: 100%; touch-action: none; }
.chart .alert { position: absolute; inset: 40% 1rem auto; }

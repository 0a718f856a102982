@import "stet/look";

@palette { color: #b4500f; gray: warm; buttons: ink }

:root {
  --paper: #f3ead3;
  --sepia: #3d3024;
  --font-sans: "Iowan Old Style", "Palatino Linotype", Palatino, Georgia, "Liberation Serif", serif;
  --font-heading: var(--font-sans);
}

html, body { height: 100%; margin: 0; overflow: hidden; }
main { position: fixed; inset: 0; display: grid; grid-template-columns: 20rem 1fr; color: var(--sepia); background: var(--paper); }

.map-pane { position: relative; overflow: hidden; }
.map-pane canvas { position: absolute; inset: 0; width: 100%; height: 100%; touch-action: none; }
.map-pane .alert { position: absolute; inset: 40% 1rem auto; }
.map-pane canvas { cursor: crosshair; }
.map-pane canvas.movable { cursor: grab; }
.map-pane canvas.touchable { cursor: pointer; }

.brush-ring {
  position: absolute; aspect-ratio: 1; translate: -50% -50%; pointer-events: none;
  border: 1px dashed var(--sepia); border-radius: 50%; box-shadow: 0 0 0 1px #fff6;
}

.aim {
  position: absolute; width: 8px; aspect-ratio: 1; translate: -50% -50%; pointer-events: none;
  background: var(--sepia); border-radius: 50%; box-shadow: 0 0 0 2px white;
}

.tools {
  position: absolute; left: 1rem; bottom: 1rem; display: grid; grid-template-columns: repeat(3, 1fr);
  gap: 2px; padding: 4px; background: var(--paper); border: 1px solid var(--sepia); border-radius: 6px;
  box-shadow: 0 2px 10px #3d302426;
}
.tools button {
  flex-direction: column; gap: 2px; height: auto; padding: 0.45rem 0.5rem 0.3rem;
  font-size: 0.85rem; color: inherit;
}
.tools button svg { width: 1.35rem; height: 1.35rem; }
.tools button[aria-pressed="true"] { color: var(--paper); background: var(--sepia); }

aside {
  display: flex; flex-direction: column; gap: 0.7rem; padding: 1.25rem; overflow-y: auto;
  border-right: 3px double var(--sepia);
}
aside > * { flex: none; margin: 0; }
aside small { font-size: 0.85rem; color: #6b5a47; }
h1 { font-size: 1.6rem; font-weight: 400; font-variant: small-caps; letter-spacing: 0; line-height: 1.1; }
hgroup p { margin: 0.2rem 0 0; font-style: italic; color: #6b5a47; }

.clock { display: flex; align-items: center; padding: 0.3rem 0; border-block: 1px solid #3d302455; }
.clock .date { flex: 1; margin: 0; font-size: 1.35rem; }
.clock button { color: inherit; }
.headline { display: grid; align-content: start; gap: 0.4rem; min-height: 6.6rem; }
.headline p { margin: 0; font-size: 1rem; line-height: 1.3; }
.headline .suggestion { display: flex; gap: 0.4rem; font-size: 0.92rem; font-style: italic; color: #8a3d0b; }
.suggestion svg { flex: none; margin-top: 0.1rem; }

.year-chart svg { display: block; width: 100%; }
.year-chart polygon { opacity: 0.88; }
.year-chart figcaption {
  display: flex; justify-content: space-between; margin-top: 0.3rem; padding-top: 0.15rem;
  border-top: 1px solid #3d302455; font-size: 0.8rem; font-style: italic; color: #6b5a47;
}

/* Each winter has a column, and so has each arrow between two. */
.winters { display: grid; grid-template-columns: repeat(6, auto); justify-content: start; column-gap: 0.2rem; }
.winters p { display: grid; grid-column: 1 / -1; grid-template-columns: subgrid; align-items: baseline; margin: 0; }
.winters span { text-align: right; }

.generations { display: grid; gap: 0.4rem; padding: 0; list-style: none; }
.generations li { display: flex; align-items: center; gap: 0.65rem; margin: 0; line-height: 1.2; }
.generations small { display: block; }
.blot {
  flex: none; display: grid; place-items: center; width: 1.55rem; height: 1.5rem;
  border-radius: 55% 45% 52% 48% / 48% 58% 42% 52%; font-size: 0.85rem; color: white;
}

aside footer { display: grid; grid-template-columns: 1fr auto; gap: 0.6rem; margin-top: auto; }
aside footer p { grid-column: 1 / -1; margin: 0; font-size: 0.95rem; font-style: italic; line-height: 1.35; }
.gardened-sleepers { grid-column: 1 / -1; display: grid; min-height: 3rem; }
/* She has painted, so it can take the hint's place, and leave the buttons in view. */
.gardened-sleepers + p { display: none; }
.gardened-sleepers button {
  justify-content: start; height: auto; padding-block: 0.2rem; line-height: 1.2; text-align: left; white-space: normal;
  color: #17401c; background: #3f944026; border: 1px solid #23682a77;
}
.gardened-sleepers button:disabled { color: inherit; background: none; border-color: transparent; opacity: 1; }

.account-button { justify-content: space-between; color: inherit; background: #3d302414; border: 1px solid #3d302455; }
.account { display: grid; gap: 0.3rem; max-width: 28rem; }
.account header { display: flex; align-items: center; justify-content: space-between; }
.account header button { color: inherit; }
.account h2 { margin: 0; font-size: 1.15rem; }
.account table { font-size: 0.95rem; }
.account td { border-color: #3d30241f; }
.account tr, .account td { box-shadow: none; }
.account td button {
  height: 1.5rem; min-height: 0; padding: 0 0.5rem; font-size: inherit; color: inherit;
  vertical-align: baseline; background: #3d302414; border: 1px solid #3d302455;
}
.account td button[aria-pressed="true"] { color: var(--paper); background: var(--sepia); }
.account .note { min-height: 3lh; margin: 0; font-size: 0.92rem; font-style: italic; line-height: 1.25; color: #8a3d0b; }
.account th, .account td { height: 1.65rem; padding: 0 0.3rem; color: inherit; background: var(--paper); }

/* story_card.stet has this gap as `gap`. */
.story { display: grid; gap: 0.4rem; }
.story > * { margin: 0; }
.story header { display: flex; align-items: center; justify-content: space-between; }
.story h2 { margin: 0; font-size: 1.15rem; }
.story h3 { margin-top: 0.6rem; font-size: 1.05rem; font-weight: 400; font-variant: small-caps; }
.story p { font-size: 0.95rem; line-height: 1.3; }
/* story_card.stet has this height as `carry_button_height`. */
.story .carry { height: 2.5rem; min-height: 0; max-width: 24rem; color: #17401c; background: #3f944026; border: 1px solid #23682a77; }
/* story_card.stet has this line-height as `carry_line_height`. */
.story .carried, .story .out-of-reach { font-style: italic; line-height: 1.25rem; }
.story .carried { color: #23682a; }
.story .out-of-reach { color: #8a3d0b; }
/* Rows move up as the relay passes on, and the panel's scroll mustn't follow them. */
.story .generations, .story h3, .carry, .carried, .out-of-reach { overflow-anchor: none; }
.story .generations { align-content: start; gap: 0; }
/* story_card.stet's `plain_row_height` is this padding, and a line each of `.generations li` and `aside small`. */
.story .generations li { margin-inline: -0.4rem; padding: 0.22rem 0.4rem; border-radius: 4px; transition: background 0.3s; }
/* story_card.stet has this height as `garden_line_height`. */
.story .gardened { display: flex; align-items: center; gap: 0.2rem; height: 1rem; font-style: italic; color: #23682a; }
.gardened svg { width: 0.85rem; height: 0.85rem; }
.story .running { background: #3d30241f; }

.cues { display: grid; gap: 0.3rem; padding: 0; list-style: none; }
.cues li { display: grid; grid-template-columns: 1fr 6.5rem; gap: 0.4rem; align-items: center; margin: 0; line-height: 1.2; }
/* The milkweed's words may take two lines. They keep that room, so that the card doesn't jump. */
.cues li:has(+ .total) { min-height: 2lh; }
.cues small { display: block; }
.cues .total { padding-top: 0.35rem; border-top: 1px solid #3d302455; }
.scale { position: relative; height: 0.6rem; background: #3d302414; }
.scale span { position: absolute; inset-block: 0; }
.scale .autumn { background: #c8641a; }
.scale .summer { background: #3f9440; }
.scale .threshold { inset-block: -0.25rem; width: 2px; background: var(--sepia); }

.labels { position: absolute; inset: 0; pointer-events: none; user-select: none; }
.pinned { position: absolute; translate: -50% -50%; white-space: nowrap; }
.pinned > span { display: block; }
.place { letter-spacing: 0.16em; transition: color 0.4s; }
.place.land { font-size: 0.9em; font-variant: small-caps; color: #4a3a2ccc; }
.place.water { font-style: italic; color: #2f6270; }
.night .place { color: #8fa6d066; }
.caption {
  padding: 0.15em 0.8em; font-size: max(1em, 10px); line-height: 1.15; text-align: center;
  background: var(--paper); border: 1px solid var(--sepia); border-radius: 3px; translate: 0 -15%;
}
.caption b, .caption i { display: block; font-weight: 400; }
.caption b { font-variant: small-caps; letter-spacing: 0.05em; }
.milestone { translate: 1.15rem -0.8rem; }
.milestone.first { translate: 0 2.1rem; }
.milestone .blot { width: 1.35rem; height: 1.35rem; box-shadow: 0 0 0 1px #fffa; }
/* The ring is open, so that an egg can be seen inside it. */
.garden-ring {
  position: relative; width: 1.25rem; height: 1.25rem; border: 2px dotted #c8f5a8; border-radius: 50%;
}
.garden-ring svg {
  position: absolute; right: 85%; bottom: 45%; box-sizing: content-box; width: 1rem; height: 1rem; max-width: none; padding: 0.15rem;
  color: #17401c; background: #c8f5a8; border-radius: 4px;
}

.zoom { position: absolute; right: 0; bottom: 0; }
.map-pane canvas:focus-visible { outline-offset: -3px; }

.how-it-works { max-width: 36rem; color: var(--sepia); background: var(--paper); }
.how-it-works h2 { outline: none; }
.how-it-works p { font-size: 1rem; color: inherit; }
.how-it-works .shortcuts { columns: 2; }

/* In a small window, the brushes are a strip under the map, so that they don't cover it. */
@media (max-width: 60rem), (max-height: 38rem) {
  .map-pane canvas { height: calc(100% - 3.4rem); }
  .zoom { right: auto; bottom: 3.4rem; left: 0; width: 8rem; }
  .tools {
    inset: auto 0 0; grid-template-columns: repeat(6, 1fr); height: 3.4rem; padding: 2px;
    border-width: 1px 0; border-radius: 0; box-shadow: none;
  }
  .tools button { min-width: 0; padding: 0.2rem 0; font-size: 0.75rem; }
}

/* In a tall one, the panel goes under the map. */
@media (max-aspect-ratio: 1) {
  main { grid-template: min(80vw + 4.4rem, 65vh) minmax(0, 1fr) / 1fr; }
  aside { order: 1; gap: 0.6rem; padding: 0.8rem 1rem; border: 0; }
  h1 { font-size: 1.3rem; }
  hgroup p { display: none; }
  .headline { min-height: 0; }
  .year-chart { max-width: 24rem; }
}

@import "stet/look";

@palette { color: #f0b060; gray: cool }

:root {
  --font-heading: "Iowan Old Style", "Palatino Linotype", Palatino, Georgia, serif;
  --font-size: 14px;
  --radius: 10px;
  --cream: #ffe6bd;
}

/* The look's grays are tinted to match the evening sky. */
.porch {
  --background: #17152b;
  --card: #221f3b;
  --popover: #221f3b;
  --muted: #2b2748;
  --secondary: #322d52;
  --accent: #3d3763;
  --border: #3a3558;
  --muted-foreground: #b4aecd;
}

body { background: #16131f }

.metal-aluminum { --metal-shade: #6f7596; --metal-body: #c3cadf; --metal-shine: #ffffff }
.metal-brass { --metal-shade: #7a5717; --metal-body: #d5a93f; --metal-shine: #fff1b4 }
.metal-copper { --metal-shade: #70301c; --metal-body: #d17a4e; --metal-shine: #ffd5b8 }
.metal-steel { --metal-shade: #323c4e; --metal-body: #8494a8; --metal-shine: #dcebf5 }

.porch { display: grid; grid-template: auto minmax(0, 1fr) / minmax(0, 1fr); height: 100dvh }

/* The stage fills the window, and a panel floats over each side of it. */
.porch > main {
  display: grid;
  grid-template: minmax(0, 1fr) / var(--side) 1fr var(--side);
  --side: clamp(23rem, 31vw, 30rem);
}

.stage { grid-area: 1 / 1 / 2 / 4 }
.designing { grid-area: 1 / 1 }
.listening { grid-area: 1 / 3 }

/* The title is painted on the beam that the chime hangs from. */
.beam {
  z-index: 1;
  display: flex;
  align-items: center;
  gap: 1.25rem;
  min-height: 3.5rem;
  padding: 0 1rem;
  background: repeating-linear-gradient(179.6deg, #0000 0 7px, #00000018 8px 9px, #0000 10px 17px), linear-gradient(#2a1a18, #41291f);
  border-bottom: 2px solid #7d4e35;
  box-shadow: 0 6px 20px #0008;
}

.beam h1 { margin: 0; font-size: 1.6rem; font-weight: 500; color: var(--cream); white-space: nowrap }
.beam p { margin: 0; color: #d9bd9e }
.beam button { flex: none; margin-inline-start: auto }

.panel {
  z-index: 1;
  display: flex;
  flex-direction: column;
  gap: 0.6rem;
  align-self: start;
  max-height: calc(100% - 1.5rem);
  margin: 0.75rem;
  padding: 0.9rem 1rem 1rem;
  overflow-y: auto;
  scrollbar-width: thin;
  background: #17152be6;
  border: 1px solid #ffffff1f;
  border-radius: 16px;
}

/* The large lettering is for headings, and for the figures that a job is about. */
.panel h2, .job strong { font: 500 1.35rem var(--font-heading); color: var(--cream) }

.panel h2 { flex: auto; margin: 0 }
.panel h3 { margin: 0 0 0.35rem; font-size: 0.875rem; font-weight: 600 }

.panel h3 small {
  margin-inline-start: 0.25rem;
  font-size: 0.8125rem;
  font-weight: 400;
  color: var(--muted-foreground);
}

.panel p { margin: 0 }
.panel .muted { font-size: 0.8125rem }

.panel > * { flex: none }
.job { display: flex; flex-direction: column; gap: 0.9rem; margin: 0; padding: 0.3rem 0 0 }

/* What the tune panel proposes, with the button that takes it. */
.offer, .suggestion {
  display: grid;
  gap: 0.55rem;
  padding: 0.6rem 0.75rem 0.75rem;
  border: 1px solid #f0b06066;
  border-radius: 12px;
  background: #f0b06014;
}

.chips { display: flex; flex-wrap: wrap; align-items: center; gap: 3px; min-height: 1.5rem }

.note-chip {
  min-width: 1.9rem;
  padding: 0 2px;
  border-radius: 1rem;
  font-size: 0.75rem;
  font-weight: 700;
  line-height: 1.4rem;
  text-align: center;
  color: #1b1626;
  background: oklch(0.8 0.13 var(--hue));
}

/* On a tablet the panels go under the stage, and on a phone they go one above the other. */
@media (width < 66rem) {
  .porch { height: auto }
  .porch > main { grid-template: clamp(20rem, 76svh, 44rem) auto / repeat(2, minmax(0, 1fr)) }
  .stage { grid-area: 1 / 1 / 2 / -1 }
  .panel { grid-area: auto; max-height: none; background: #1d1a35 }
  .beam p { display: none }
}

@media (width < 46rem) {
  .porch > main { grid-template-columns: minmax(0, 1fr); padding-bottom: 0.5rem }
  .panel { margin: 0.5rem 0.5rem 0 }
  .beam { gap: 0.5rem }
  .beam h1 { font-size: clamp(1.05rem, 5.5vw, 1.6rem) }
}

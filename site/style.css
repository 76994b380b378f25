@import "stet/look";

@palette { color: #f0b060; gray: cool }

:root {
  --font-heading: "Iowan Old Style", "Palatino Linotype", Palatino, Georgia, serif;
  --font-size: 14px;
  --radius: 10px;
}

body { background: #16131f }

.metal-aluminum { --metal-shade: #6f7596; --metal-body: #c3cadf; --metal-shine: #ffffff }
.metal-brass { --metal-shade: #7a5717; --metal-body: #d5a93f; --metal-shine: #fff1b4 }
.metal-copper { --metal-shade: #70301c; --metal-body: #d17a4e; --metal-shine: #ffd5b8 }
.metal-steel { --metal-shade: #323c4e; --metal-body: #8494a8; --metal-shine: #dcebf5 }

.porch { display: grid; grid-template: auto minmax(0, 1fr) / minmax(0, 1fr); height: 100dvh }
.porch > main { display: grid }

/* The title is painted on the beam that the chime hangs from. */
.beam {
  z-index: 1;
  display: flex;
  align-items: center;
  gap: 1.25rem;
  min-height: 3.5rem;
  padding: 0 1rem;
  background: repeating-linear-gradient(179.6deg, #0000 0 7px, #00000018 8px 9px, #0000 10px 17px), linear-gradient(#2a1a18, #41291f);
  border-bottom: 2px solid #7d4e35;
  box-shadow: 0 6px 20px #0008;
}

.beam h1 { margin: 0; font-size: 1.6rem; font-weight: 500; color: #ffe6bd; white-space: nowrap }
.beam p { margin: 0; color: #d9bd9e }
.beam button { flex: none; margin-inline-start: auto }

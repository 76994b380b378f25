/* The field grows with its text, and a long paste would push its warning out of sight. */
textarea { min-height: 3.4rem; max-height: 15rem; word-spacing: 0.15em }

.songs {
  display: flex;
  flex-wrap: wrap;
  gap: 0.2rem 0.7rem;
  font-size: 0.8125rem;
  color: var(--muted-foreground);
}

.skipped { overflow-wrap: anywhere }

/* The shift and the way back stand between the buttons, which keep still as the words change. */
.shifter { display: grid; grid: auto auto / auto 1fr auto; grid-auto-flow: column; place-items: center }
.shifter .small { grid-row: span 2 }
.shifter .link { font-size: 0.8125rem }
.shift { font-weight: 600 }

.linked { gap: 0.35rem 0 }
.linked > span { display: flex; align-items: center }
.linked > span::before { content: ""; width: 0.7rem; height: 4px }
.linked > .joined::before { background: var(--cream) }
.linked > .repeated::before { background: radial-gradient(circle, #b4aecd 1.5px, #0000 2px) }

.missing :global(.note-chip) {
  color: var(--muted-foreground);
  background: none;
  outline: 1px dashed;
  outline-offset: -1px;
}

.out-of-reach :global(.note-chip) { color: #ff9d94; outline-style: solid; border-radius: 2px }

.offer, .suggestion {
  display: grid;
  gap: 0.55rem;
  padding: 0.6rem 0.75rem 0.75rem;
  border: 1px solid #f0b06066;
  border-radius: 12px;
  background: #f0b06014;
}

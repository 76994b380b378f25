.linked { gap: 0.35rem 0 }
.linked > span { display: flex; align-items: center }
.linked > span::before { content: ""; width: 0.7rem; height: 4px }
.linked > .joined::before { background: var(--cream) }
.linked > .repeated::before { background: radial-gradient(circle, #b4aecd 1.5px, #0000 2px) }

.missing :global(.note-chip) {
  color: var(--muted-foreground);
  background: none;
  outline: 1px dashed;
  outline-offset: -1px;
}

.out-of-reach :global(.note-chip) { color: #ff9d94; outline-style: solid; border-radius: 2px }

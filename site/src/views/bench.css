.chips { gap: 0.4rem }
.chips button { display: flex; padding: 2px; border-radius: 1rem }
.chips [aria-pressed=true] { box-shadow: 0 0 0 2px white }

label small { margin-inline-start: 0.25rem; font-weight: 400; color: var(--muted-foreground) }
input { width: 100% }

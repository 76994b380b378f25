.latest { flex-wrap: nowrap; justify-content: center }

.favorites { display: grid; gap: 0.5rem; padding-top: 0.7rem; border-top: 1px solid var(--border) }
.favorites ol { display: grid; gap: 0.35rem; margin: 0; padding: 0 }

/* The field grows with its text, and a long paste would push its warning out of sight. */
textarea { min-height: 3.4rem; max-height: 15rem; word-spacing: 0.15em }

.songs {
  display: flex;
  flex-wrap: wrap;
  gap: 0.2rem 0.7rem;
  font-size: 0.8125rem;
  color: var(--muted-foreground);
}

.skipped { overflow-wrap: anywhere }

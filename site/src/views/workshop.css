.setting {
  display: grid;
  grid-template-columns: 2.75rem 1fr;
  align-items: center;
  gap: 0.3rem 0.5rem;
  font-weight: 600;
}

.setting :is(p, select) { grid-column: 2; font-weight: 400 }

.tuning { display: grid; grid-template-columns: minmax(0, 1fr) auto; gap: 0.3rem 0.6rem }
.tuning .setting + .setting { grid-template-columns: auto auto }
.tuning > p { grid-column: 1 / -1; padding-inline-start: 3.25rem }

.metals { display: flex; gap: 0.4rem }

.metals button {
  flex: auto;
  padding: 0.3rem 0;
  border-radius: 7px;
  font-size: 0.8125rem;
  font-weight: 600;
  text-align: center;
  color: #14101c;
  background: linear-gradient(var(--metal-body), var(--metal-shine) 25%, var(--metal-body) 70%, var(--metal-shade));
  opacity: 0.75;
}

.metals button:hover { opacity: 1 }

.metals [aria-pressed=true] {
  opacity: 1;
  box-shadow: 0 0 0 2px var(--background), 0 0 0 4px var(--primary);
}

/* A browser that can't balance the rows fills the first one. */
.rack { display: flex; flex-wrap: wrap; flex-wrap: balance; row-gap: 0.7rem; min-height: 4.6rem }

/* There's room for a name in bold, so that hanging a tube doesn't move the others. */
.rack button {
  display: flex;
  flex: 1 0 calc(var(--characters) * 0.56rem);
  flex-direction: column;
  align-items: center;
  justify-content: start;
  gap: 2px;
  min-width: max-content;
  padding-inline: 1.5px;
  opacity: 1;
}

.name {
  font-size: 0.7rem;
  letter-spacing: -0.04em;
  white-space: nowrap;
  color: var(--muted-foreground);
}

.pipe { width: 0.75rem; border: 1px dashed #8d86b0; border-radius: 3px }
.rack button:enabled:hover .pipe { outline: 2px solid #ffffff80 }
.rack [aria-pressed=true] .name { font-weight: 700; color: oklch(0.8 0.13 var(--hue)) }

.rack [aria-pressed=true] .pipe {
  border: none;
  background: linear-gradient(90deg, var(--metal-shade), var(--metal-shine) 60%, var(--metal-body));
}

/* Four to a row, or three where four wouldn't each hold a handle and a name. */
.order {
  display: grid;
  grid-template-columns: repeat(auto-fill, minmax(max(4.4rem, 21%), 1fr));
  gap: 0.3rem;
}

.order :global(li) { column-gap: 0; padding-inline: 2px }

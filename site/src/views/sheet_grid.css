@media screen {
  .sheet-grid { max-height: 75vh; }
}

.sheet-grid :global(th) { white-space: normal; vertical-align: bottom; padding-block-end: 0.35rem; }
.sheet-grid :global(:is(th, td):not(:has(input, select))) { padding-inline: 0.65rem; }
.sheet-grid :global(td:not(:first-child)) { position: relative; }
.sheet-grid :global(td.usage-cell) { border-inline-start: 1px solid var(--border); }

.sheet-grid :global(th:nth-child(n + 5))::before {
  content: "used by";
  display: block;
  font-size: 0.7rem;
  font-style: italic;
}

/* The grid sets its widths on the elements themselves, which only !important overrides. */
@media (max-width: 40rem) {
  .sheet-grid :global(th:first-child) { width: 8.5rem !important; }
}

.name { display: flex; align-items: center; justify-content: space-between; gap: 0.25rem; }
.name :global(.department) { overflow: hidden; text-overflow: ellipsis; }
.name .badge { flex: none; }

/* These fill their cells, so that the table reads as a heat map. */
.usage, .unused { position: absolute; inset: 2px; border-radius: 3px; }

.usage {
  display: flex;
  align-items: center;
  justify-content: end;
  gap: 0.4rem;
  padding-inline: 0.5rem;
  background: color-mix(in srgb, var(--tone) calc(7% + var(--share) * 48%), transparent);
}

.usage small { margin-inline-end: auto; font-size: 0.72rem; color: inherit; opacity: 0.75; }

.unused, .usage.own {
  color: var(--muted-foreground);
  background: repeating-linear-gradient(135deg, var(--secondary) 0 2px, transparent 2px 6px);
}

/* Paper can't scroll, so the columns close up. */
@media print {
  .sheet-grid :global(table) { table-layout: auto; min-width: 0 !important; }
  .sheet-grid :global(:is(th, td)) { width: auto !important; padding-inline: 0.25rem; font-size: 0.7rem; }
  .usage { position: static; }
  .usage small { display: none; }
}

.sheet-grid { max-height: 75vh; }

.sheet-grid :global(th) { white-space: normal; vertical-align: bottom; padding-block-end: 0.35rem; }
.sheet-grid :global(:is(th, td):not(:has(input, select))) { padding-inline: 0.65rem; }
.sheet-grid :global(td:not(:first-child)) { position: relative; }
.sheet-grid :global(td.usage-cell) { border-inline-start: 1px solid var(--border); }

.sheet-grid :global(th:nth-child(n + 5))::before {
  content: "used by";
  display: block;
  font-size: 0.7rem;
  font-style: italic;
}

/* The grid sets its widths on the elements themselves, which only !important overrides. */
@media (max-width: 40rem) {
  .sheet-grid :global(th:first-child) { width: 8.5rem !important; }
}

/* Paper can't scroll, so printed_sheet.stet takes the grid's place. */
@media print {
  #sheet { display: none; }
}

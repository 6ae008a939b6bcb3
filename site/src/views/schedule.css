.schedule-grid { max-height: 75vh; }
.panel p { overflow-wrap: anywhere; }

.schedule-grid :global(th) { white-space: normal; vertical-align: bottom; padding-block-end: 0.35rem; }
.schedule-grid :global(:is(th, td):not(:has(input))) { padding-inline: 0.65rem; }
.schedule-grid :global(td:nth-child(2)) { border-inline-end: 1px solid var(--border); }

/* The grid sets its widths on the elements themselves, which only !important overrides. */
@media (max-width: 40rem) {
  .schedule-grid :global(th:first-child) { width: 8.5rem !important; }
}

/* Paper can't scroll, so printed_sheet.stet takes the grid's place. */
@media print {
  .on-screen { display: none; }
}

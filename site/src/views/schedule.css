.panel p { overflow-wrap: anywhere; }

.schedule-grid :global(td:nth-child(2)) { border-inline-end: 1px solid var(--border); }

/* Paper can't scroll, so printed_sheet.stet takes the grid's place. */
@media print {
  .on-screen { display: none; }
}

.sheet-grid :global(td:not(:first-child)) { position: relative; }
.sheet-grid :global(td.usage-cell) { border-inline-start: 1px solid var(--border); }

.sheet-grid :global(th:nth-child(n + 5))::before {
  content: "used by";
  display: block;
  font-size: 0.7rem;
  font-style: italic;
}

/* Paper can't scroll, so printed_sheet.stet takes the grid's place. */
@media print {
  #sheet { display: none; }
}

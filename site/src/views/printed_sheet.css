@media screen {
  #printed-sheet, #printed-schedule { display: none; }
}

/* It may run over several pages, so it begins on the first. */
#printed-sheet { break-inside: auto; }
.block + .block { margin-block-start: 1rem; break-inside: avoid; }

/* The columns' widths are estimates. Where one is short, names give way and figures don't. */
.block :global(table) { table-layout: auto; width: auto; min-width: 0 !important; }

.block :global(:is(th, td)) {
  height: auto;
  padding: 0.25rem 0.35rem;
  font-size: 0.7rem;
  white-space: normal;
  overflow-wrap: anywhere;
}

.block :global(td:is(.cost-cell, .usage-cell)) { white-space: nowrap; }
.block :global(td) { position: relative; vertical-align: middle; }
.block :global(th) { vertical-align: bottom; }
.block :global(td.usage-cell) { border-inline-start: 1px solid var(--border); }

#printed-sheet .block :global(th:nth-child(n + 5))::before,
#printed-sheet .block + .block :global(th:nth-child(n + 2))::before {
  content: "used by";
  display: block;
  font-style: italic;
}

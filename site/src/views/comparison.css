/* On a narrower screen the rows are cards. */
@media (min-width: 48rem) {
  .comparison :global(tr:has(.total) td) { border-block-end: 3px double var(--muted-foreground); }
}

.comparison :global(td) { vertical-align: middle; }
.comparison :global(th:first-child) { width: 40%; }

.more { color: light-dark(#a8391f, #f39a82); }
.less { color: light-dark(#1a6b45, #74cfa0); }

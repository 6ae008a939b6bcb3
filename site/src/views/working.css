.working :global(th:first-child) { width: 60%; }

/* Only a tiny rate is this long. */
.rate { display: inline-block; max-width: 26ch; white-space: normal; overflow-wrap: break-word; }

.working :global(th:first-child) { width: 60%; }

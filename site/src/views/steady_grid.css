.steady-grid { max-height: 75vh; }

.steady-grid :global(th) { white-space: normal; vertical-align: bottom; padding-block-end: 0.35rem; }
.steady-grid :global(:is(th, td):not(:has(input, select))) { padding-inline: 0.65rem; }

/* The names stick inside the grid's padding, where the columns that scroll under them would show. */
.steady-grid { margin-inline: 0; padding-inline: 0; }

/* On a scaled screen its edge can fall inside a pixel, which would still show a hairline of them. */
.steady-grid :global(td:first-child) { box-shadow: -2px 0 var(--background); }

/* A heading's shadow is already the rule under it. */
.steady-grid :global(th:first-child)::before {
  content: "";
  position: absolute;
  inset-block: 0;
  inset-inline-start: -2px;
  width: 2px;
  background: var(--background);
}

/* The grid sets its widths on the elements themselves, which only !important overrides. */
@media (max-width: 40rem) {
  .steady-grid :global(th:first-child) { width: 8.5rem !important; }
}

/* With a keyboard, an edit begins by typing. */
@media not (any-pointer: coarse) {
  .edit-cell { display: none; }
}

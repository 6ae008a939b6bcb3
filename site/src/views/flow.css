/* The padding is room for the outline of the first or last department. */
.picture { margin-block-start: 0.75rem; padding-block: 0.25rem; overflow-x: auto; }
.picture svg { display: block; width: 100%; min-width: 29rem; max-width: 46rem; height: auto; margin-inline: auto; overflow: visible; }

.name { font-size: 12.5px; font-weight: 600; fill: var(--foreground); }
.amount { font-size: 11.5px; fill: var(--muted-foreground); }

.source .box { fill: color-mix(in srgb, var(--tone) 13%, var(--background)); }
.source .bar, .head { fill: var(--tone); }
.shaft { fill: none; stroke: var(--tone); }

.source:is([aria-pressed="true"], :hover) .box { fill: color-mix(in srgb, var(--tone) 30%, var(--background)); }
.source[aria-pressed="true"] .box { stroke: var(--tone); stroke-width: 2; }

.source, .team, .ribbon { cursor: pointer; }
.team .box { fill: transparent; }
.team .bar { fill: var(--muted-foreground); }
.team:is(.selected, :hover) .box { fill: color-mix(in srgb, var(--primary) 12%, transparent); }
.team.selected .bar { fill: var(--foreground); }

.ribbon { fill: var(--tone); opacity: 0.2; transition: opacity 0.2s; }
.ribbon:hover { opacity: 0.5; }
.ribbon.selected { opacity: 0.75; }

.one-line { display: none; font-size: 7px; font-weight: 600; fill: var(--foreground); }
.one-line tspan { font-weight: normal; fill: var(--muted-foreground); }

/* The picture has to fit on one page, under its heading. */
@media print {
  .hint { display: none; }
  .picture { overflow: visible; }

  .picture svg {
    aspect-ratio: var(--shape);
    min-width: 0;
    max-width: min(46rem, (100vh - 9rem) * var(--shape));
  }

  /* A long label runs on past its box, over a support department's bar or into the room at the right. */
  .picture .squashed { max-width: min(52rem, (100vh - 9rem) * var(--shape)); margin-inline: 0; }
  .squashed .source .bar { opacity: 0.3; }

  /* The labels and the arrows' heads are stretched, so that they aren't squashed with the rest. */
  .squashed :is(.one-line, .head) { transform-box: fill-box; scale: 1 var(--stretch); }
  .squashed .head { transform-origin: right; scale: 1 calc(var(--stretch) / 2); }
  .squashed .shaft { vector-effect: non-scaling-stroke; }
  .squashed text { display: none; }
  .squashed .one-line { display: block; transform-origin: left; dominant-baseline: central; }
}

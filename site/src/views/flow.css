/* The padding is room for the outline of the first or last department. */
.picture { margin-block-start: 0.75rem; padding-block: 0.25rem; overflow-x: auto; }
.picture svg { display: block; width: 100%; min-width: 29rem; max-width: 46rem; height: auto; margin-inline: auto; overflow: visible; }

.name { font-size: 12.5px; font-weight: 600; fill: var(--foreground); }
.amount { font-size: 11.5px; fill: var(--muted-foreground); }

.source .box { fill: color-mix(in srgb, var(--tone) 13%, var(--background)); }
.source .bar, .head { fill: var(--tone); }
.shaft { fill: none; stroke: var(--tone); }

.source:is([aria-pressed="true"], :hover) .box { fill: color-mix(in srgb, var(--tone) 30%, var(--background)); }
.source[aria-pressed="true"] .box { stroke: var(--tone); stroke-width: 2; }

.source, .team, .ribbon { cursor: pointer; }
.team .box { fill: transparent; }
.team .bar { fill: var(--muted-foreground); }
.team:is(.selected, :hover) .box { fill: color-mix(in srgb, var(--primary) 12%, transparent); }
.team.selected .bar { fill: var(--foreground); }

.ribbon { fill: var(--tone); opacity: 0.2; transition: opacity 0.2s; }
.ribbon:hover { opacity: 0.5; }
.ribbon.selected { opacity: 0.75; }

@media print {
  .hint { display: none; }
}

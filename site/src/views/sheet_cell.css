.name { display: flex; align-items: center; justify-content: space-between; gap: 0.25rem; }
.name :global(.department) { overflow: hidden; text-overflow: ellipsis; }
.name .badge { flex: none; }

/* These fill their cells, so that the table reads as a heat map. */
.usage, .unused { position: absolute; inset: 2px; border-radius: 3px; }

.usage {
  display: flex;
  align-items: center;
  justify-content: end;
  gap: 0.4rem;
  padding-inline: 0.5rem;
  background: color-mix(in srgb, var(--tone) calc(7% + var(--share) * 48%), transparent);
}

.usage small { margin-inline-end: auto; font-size: 0.72rem; color: inherit; opacity: 0.75; }

.unused, .usage.own {
  color: var(--muted-foreground);
  background: repeating-linear-gradient(135deg, var(--secondary) 0 2px, transparent 2px 6px);
}

@media print {
  .name :global(.department) { overflow: visible; }
  .usage { position: static; padding-inline: 0.25rem; white-space: nowrap; }
  .usage small { display: none; }
}

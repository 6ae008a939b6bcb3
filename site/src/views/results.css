.note { display: flex; align-items: center; gap: 0.45rem; margin-block: 0.75rem 0; }
.note :global(svg) { flex: none; }
.balanced { color: var(--primary-text); }

.blocked {
  border-color: color-mix(in srgb, var(--destructive) 45%, transparent);
  background: color-mix(in srgb, var(--destructive) 5%, var(--background));
}

.blocked h2 { display: flex; align-items: center; gap: 0.5rem; }
.blocked h2 :global(svg) { flex: none; color: var(--destructive); }
.blocked ul { margin-block: 0.75rem; font-size: 1.05rem; font-weight: 600; }
.blocked p { margin: 0; }

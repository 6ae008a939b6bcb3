.balanced { color: var(--primary-text); }

#idle, .blocked { overflow-wrap: anywhere; }

.blocked {
  border-color: color-mix(in srgb, var(--destructive) 45%, transparent);
  background: color-mix(in srgb, var(--destructive) 5%, var(--background));
}

.blocked h2 { display: flex; align-items: center; gap: 0.5rem; }
.blocked h2 :global(svg) { flex: none; color: var(--destructive); }
.blocked ul { margin-block: 0.75rem; font-size: 1.05rem; font-weight: 600; }
.blocked p { margin: 0; }

.team {
  display: grid;
  grid-template-columns: 100%;
  gap: 0.3rem;
  width: 100%;
  padding-block: 0.5rem 0.7rem;
  text-align: start;
  white-space: normal;
}

.team[aria-current="true"] { font-weight: 600; }

.bar { display: flex; height: 0.55rem; }
.bar span { background: var(--tone); }

@media (prefers-reduced-motion: no-preference) {
  .bar span { transition: width 0.3s; }
}

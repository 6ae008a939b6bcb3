.source-share { display: block; margin-inline-start: 1.05rem; color: var(--muted-foreground); }

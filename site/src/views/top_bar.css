.top-bar { display: flex; flex-wrap: wrap; align-items: center; gap: 0.5rem 1rem; padding-block: 0.75rem; }
.top-bar h1 { display: flex; align-items: center; gap: 0.6rem; margin: 0; font-size: 1.35rem; }

.top-bar h1 :global(svg) {
  box-sizing: content-box;
  width: 1.1rem;
  height: 1.1rem;
  padding: 0.45rem;
  border-radius: 0.5rem;
  color: var(--primary-foreground);
  background: var(--primary);
}

.title { flex: 1 1 12rem; width: auto; }
.title:not(:hover, :focus) { border-color: transparent; background: none; box-shadow: none; }

@media (max-width: 40rem) {
  .top-bar { row-gap: 0.15rem; }
  .top-bar .tools { --gap: 0; flex: 1 0 100%; justify-content: space-between; }
  .top-bar .tools > :global(button:not(.icon)) { padding-inline: 0.5rem; }
}

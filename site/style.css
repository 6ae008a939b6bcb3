@import "stet/look";

@palette { color: #14655f; gray: warm }

:root { --font-heading: "Iowan Old Style", Charter, "Bitstream Charter", Georgia, serif; }

html, body { background: light-dark(#f5f3ee, #121211); }

.page { max-width: 84rem; margin-inline: auto; padding: 0 1.25rem 3rem; }
.page > main, .outcome { display: grid; grid-template-columns: minmax(0, 1fr); gap: 1rem; }

/* If the page shrank when the results and the schedule went, the window would have to move. */
@media screen {
  .outcome { min-height: 100dvh; align-content: start; }
}

.tools { --gap: 0.35rem; }

.side-by-side {
  display: grid;
  grid-template-columns: repeat(auto-fit, minmax(min(36rem, 100%), 1fr));
  gap: 1rem;
}

/* Once there's room for two panels, the breakdown keeps beside whichever team is in view. It has to
   fit the window for that, or the last team would have only its end beside it. */
@media screen {
  .side-by-side { container-type: inline-size; }

  @container (min-width: 73rem) {
    #breakdown { position: sticky; top: 0; max-height: 100dvh; overflow-y: auto; }

    /* The headings and the Total stick to the nearest box that scrolls, which has to be the panel.
       They cover its padding, or lines would show there. */
    #breakdown .comparison { overflow: visible; }
    #breakdown :is(thead, th) { top: -1rem; }

    #breakdown tr:has(.total) td {
      position: sticky;
      bottom: -1rem;
      background: var(--background);
      box-shadow: 0 -1px var(--border);
    }
  }
}

.panel {
  min-width: 0;
  padding: 1rem 1.25rem;
  border: 1px solid var(--border);
  border-radius: 0.75rem;
  background: var(--background);
}

.panel > header {
  display: flex;
  flex-wrap: wrap;
  align-items: start;
  justify-content: space-between;
  gap: 0.5rem 1rem;
  margin-block-end: 0.5rem;
}

.panel h2 { font: 700 1.3rem/1.2 var(--font-heading); }

/* A support department's color, from src/views/tones.stet. Revenue teams are gray. */
.tone-0 { --tone: light-dark(#a39e93, #7b776e); }
.tone-1 { --tone: light-dark(#2f74d0, #62a0f0); }
.tone-2 { --tone: light-dark(#d9820f, #eda545); }
.tone-3 { --tone: light-dark(#17917c, #3dbfa6); }
.tone-4 { --tone: light-dark(#b2479b, #dd7cc8); }
.tone-5 { --tone: light-dark(#7c9a1e, #a7c64a); }
.tone-6 { --tone: light-dark(#7458d4, #a18cf2); }
.tone-7 { --tone: light-dark(#d4553f, #f0846f); }
.tone-8 { --tone: light-dark(#1d9fc4, #58c6e6); }
.tone-9 { --tone: light-dark(#8c6240, #bd9270); }
.tone-10 { --tone: light-dark(#b89b00, #dcc53c); }

.department::before {
  content: "";
  display: inline-block;
  width: 0.65em;
  height: 0.65em;
  margin-inline-end: 0.55em;
  border-radius: 50%;
  background: var(--tone);
}

.department.tone-0::before { border-radius: 2px; }

/* A remark under a table, after its icon. */
.note { display: flex; align-items: center; gap: 0.45rem; margin-block: 0.75rem 0; }
.note svg { flex: none; }

/* A second line in a table's cell. */
.detail { display: block; color: var(--muted-foreground); font-weight: normal; }
.department + .detail { margin-inline-start: 1.05rem; }

@media (max-width: 40rem) {
  .page { padding-inline: 0.5rem; }
  .panel { padding-inline: 0.85rem; }
}

@media print {
  html, body { background: none; }
  .page { padding: 0; print-color-adjust: exact; }

  /* A grid's row doesn't grow with a panel that runs over the page, so the next would cover it. */
  .page > main, .outcome, .side-by-side { display: block; }
  .page .alert { margin-block-end: 1rem; }
  .outcome .panel { margin-block-start: 1rem; }

  /* Each page leaves room for a long panel's bottom edge, or that might get a page to itself. */
  .panel { break-inside: avoid; box-decoration-break: clone; }
  .panel > header, .panel thead { break-inside: avoid; break-after: avoid; }
  .note { break-before: avoid; }

  /* A first row that's too tall for the page has to break, or it would leave its heading behind. */
  .panel tr { break-inside: auto; }
  .panel tr + tr { break-inside: avoid; }
  .tools { display: none; }

  /* If a long name or unit ran off the paper, the browser would shrink every page. */
  .panel { overflow-wrap: anywhere; }
  .detail { white-space: normal; }
}

@page { size: landscape; }

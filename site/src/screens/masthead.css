.masthead {
  display: flex;
  flex-wrap: wrap;
  gap: 0.3rem 1.5rem;
  align-items: center;
  justify-content: space-between;
  max-width: 88rem;
  margin: 0 auto;
  padding: 0.6rem 1.5rem;
}

h1 { font-size: 1.25rem; }
.tools { display: flex; }

.calendar { display: flex; gap: 0.25rem; margin: 0; padding: 0; }
.calendar li { display: grid; justify-items: center; min-width: 3.3rem; margin: 0; padding: 0.15rem 0.3rem; border: 2px solid transparent; border-radius: 0.5rem; }
.calendar li[aria-current="step"] { border-color: var(--ink); background: var(--paper); }
.calendar small { font: 700 0.72rem var(--typed); text-transform: uppercase; white-space: nowrap; }
.result { display: inline-flex; align-items: center; min-height: 1lh; color: var(--tone); }
.result.verdict-triumph :global(svg) { fill: #fbd03b; }

.help { display: grid; gap: 0.5rem; margin: 0.8rem 0; padding: 0; list-style: none; }
.plan { margin-bottom: 1rem; }
.plan :global(section.itinerary) { padding: 0; border: 0; box-shadow: none; }

@media (max-width: 860px) {
  .masthead { gap: 0.2rem; padding: 0.5rem 0.75rem; }
  h1 { font-size: 0.95rem; }
  .tools button { padding-inline: 0.35rem; }
  .calendar { order: 1; gap: 0; justify-content: space-between; width: 100%; }
  .calendar li { min-width: 0; padding-inline: 0.2rem; }
}

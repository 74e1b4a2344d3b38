.packing {
  display: grid;
  grid-template-columns: minmax(0, 1fr) 25rem;
  gap: 1.25rem 2rem;
  align-items: start;
  max-width: 84rem;
  margin: 0 auto;
  padding: 1.5rem;
}

.packing > header {
  grid-column: 1 / -1;
  display: flex;
  flex-wrap: wrap;
  gap: 1rem 2rem;
  align-items: center;
  justify-content: space-between;
}

h1 { font-size: clamp(1.7rem, 3vw, 2.3rem); line-height: 1.1; }
header p { margin-top: 0.3rem; max-width: 26rem; color: var(--faded); }

.notice { grid-column: 1 / -1; padding: 0.7rem 1rem; background: var(--manila); }

.tickets { display: flex; flex-wrap: wrap; gap: 0.6rem; }

.ticket {
  display: flex;
  gap: 0;
  align-items: stretch;
  width: auto;
  padding: 0;
  overflow: hidden;
  border: 2px solid var(--rule);
  border-radius: 0.5rem;
  background: var(--paper);
  transition: rotate 0.2s;
}

.ticket > span { display: grid; align-content: center; padding: 0.5rem 0.7rem; }
.ticket small { color: var(--faded); font-size: 0.78rem; }
.ticket .stub { justify-items: center; border-right: 2px dashed var(--rule); font: 700 0.8rem var(--typed); }
.ticket[aria-pressed="true"] { border-color: var(--ink); rotate: -2deg; box-shadow: var(--drop); }
.ticket[aria-pressed="true"] .stub { background: var(--red); color: white; }

.shelves { display: grid; grid-template-columns: repeat(6, minmax(0, 1fr)); gap: 0.5rem; }

.shelved {
  position: relative;
  display: grid;
  justify-items: center;
  gap: 0.15rem;
  padding: 0.7rem 0.1rem 0.6rem;
  border: 2px solid transparent;
  border-radius: 0.7rem;
  background: var(--paper);
  text-align: center;
}

.shelved :global(.thing) { width: min(5.4rem, 80%); transition: 0.2s; }
.shelved:hover :global(.thing) { rotate: -5deg; scale: 1.08; }
.shelved[aria-pressed="true"] { border: 2px dashed var(--faded); background: none; }
.shelved[aria-pressed="true"] :global(.thing) { opacity: 0.25; filter: grayscale(1); }
.shelved :global(.dear) { position: absolute; top: 0.4rem; right: 0.5rem; }
.merits { display: flex; flex-wrap: wrap; justify-content: center; gap: 0 0.3rem; font-size: 0.78rem; }

/* The focus brings a button into view with its ring. */
.ticket, .shelved { scroll-margin-block: 0.5rem; }

.bedside { display: grid; gap: 1rem; }
.to-pack .pocket { aspect-ratio: 1.3; }
.to-pack .pocket :global(.thing) { width: 68%; animation: drop-in 0.3s ease-out; }
.to-pack footer { display: flex; gap: 0.5rem; align-items: center; justify-content: space-between; margin-top: 0.9rem; }
.to-pack footer p { flex: 1; font: 700 0.95rem var(--typed); }

@media (max-width: 1100px) {
  .shelves { grid-template-columns: repeat(4, minmax(0, 1fr)); }
}

/* On a phone the suitcase shrinks to a strip, and stays in view under the wardrobe. */
@media (max-width: 860px) {
  .packing { display: flex; flex-direction: column; align-items: stretch; padding: 1rem 0.75rem 0; }
  .shelves { grid-template-columns: repeat(auto-fill, minmax(7rem, 1fr)); }
  .tickets { display: grid; grid-template-columns: repeat(3, 1fr); width: 100%; }
  .ticket { flex-direction: column; }
  .ticket .stub { display: flex; gap: 0.3rem; border-right: 0; border-bottom: 2px dashed var(--rule); }
  .bedside { display: contents; }
  .wardrobe { order: 1; }
  .ticket, .shelved { scroll-margin-bottom: 12rem; } /* That clears the strip, even if its buttons wrap. */
  .to-pack { order: 2; position: sticky; bottom: 0; margin: 0 -0.75rem; padding: 0.5rem 0.75rem; background: var(--desk); }
  .to-pack .case { grid-template-columns: repeat(6, minmax(0, 1fr)); margin-top: 0; padding: 0.2rem; border-width: 5px; }
  .to-pack .case::before { display: none; }
  .to-pack .pocket { aspect-ratio: auto; height: 2.6rem; }
  .to-pack .pocket :global(.thing) { width: 2.4rem; }
  .to-pack footer { margin-top: 0.6rem; }
}

.luggage { grid-area: luggage; }
.luggage > header { display: flex; flex-wrap: wrap; gap: 0.5rem; align-items: center; justify-content: space-between; }
.luggage :global([role="tablist"]) { margin: 0; }

.luggage :global([role="tabpanel"]) {
  display: grid;
  grid-template-columns: minmax(0, 1fr) min(21rem, 43%);
  gap: 1.25rem;
  align-items: start;
  margin: 0;
  padding: 0.3rem 0 0;
}

.case .pocket { grid-template-columns: minmax(0, 1fr); align-content: start; min-height: 6.7rem; padding: 0.45rem 0.1rem 0.3rem; border: 2px solid transparent; }
.case .pocket[aria-pressed="true"], .case .pocket[aria-pressed="true"]:hover { border-color: var(--ink); background: var(--paper); }
.pocket :global(.thing) { width: min(4.6rem, 88%); margin-bottom: 0.15rem; animation: drop-in 0.35s ease-out; }
.pocket.gone :global(.thing) { opacity: 0.2; filter: grayscale(1); }
.pocket.gone .noun { text-decoration: line-through; }

.pocket :global(.score) {
  position: absolute;
  top: 0.15rem;
  left: 0.15rem;
  padding: 0 0.3rem;
  border-radius: 1rem;
  background: var(--paper);
}

/* The stamp lies on top of the picture. */
.pocket :global(.thing), .pocket :global(.stamp) { grid-area: 1 / 1; }
.pocket :global(.stamp) { place-self: end; margin-bottom: 0.3rem; font-size: 0.75rem; }
.pocket.gone :global(.stamp) { place-self: center; padding-inline: 0.15em; }
.signs { position: absolute; top: 0.25rem; right: 0.25rem; display: grid; gap: 0.15rem; justify-items: center; }
.ban { display: inline-flex; padding: 0.2rem; border-radius: 50%; background: var(--ink); color: white; }

@media (max-width: 640px) {
  .luggage :global([role="tabpanel"]) { grid-template-columns: minmax(0, 1fr); gap: 0; }
}

@media (max-width: 520px) {
  .case { gap: 0; padding: 0.2rem; border-width: 6px; }
  .case::before { bottom: calc(100% + 7px); }
  .case .pocket { min-height: 0; padding-top: 1.1rem; }
  .pocket :global(.thing) { width: 3.3rem; }
}

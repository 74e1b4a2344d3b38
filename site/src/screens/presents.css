:global(dialog.picker) { width: 36rem; padding-bottom: 0; scroll-padding-bottom: 15rem; }

.case { grid-template-columns: repeat(auto-fill, minmax(5.2rem, 1fr)); margin-top: 1.8rem; }
.case .pocket { align-content: start; padding: 0.4rem 0.1rem 0.3rem; border: 2px solid transparent; }
.case .pocket[aria-pressed="true"], .case .pocket[aria-pressed="true"]:hover { border-color: var(--ink); background: var(--paper); }
.pocket :global(.thing) { width: 3.6rem; margin-bottom: 0.15rem; }
.pocket :global(.dear) { position: absolute; top: 0.25rem; right: 0.25rem; }
.worth { color: var(--accent); font: 700 0.8rem var(--typed); }

/* It stays in view while a full suitcase scrolls, and keeps its height, so that nothing jumps. */
.decision { position: sticky; bottom: 0; display: grid; gap: 0.6rem; margin: 1rem -0.5rem 0; padding: 0.6rem 0.5rem 1rem; border-top: 1px dashed var(--faded); background: var(--paper); }
.preview { display: flex; gap: 1rem; align-items: center; min-height: 6.2rem; line-height: 1.4; }
.preview :global(.thing) { flex: none; width: 5rem; }
.preview small { color: var(--faded); }
.decision .row { justify-content: end; }

@media (max-width: 520px) {
  :global(dialog.picker) { padding: 1rem 0.8rem 0; }
  .case { grid-template-columns: repeat(auto-fill, minmax(4.4rem, 1fr)); gap: 0; padding: 0.2rem; border-width: 6px; }
  .case::before { bottom: calc(100% + 7px); }
  .pocket :global(.thing) { width: 3rem; }
  .preview { gap: 0.6rem; min-height: 7.8rem; font-size: 0.87rem; }
  .decision .row { flex-wrap: nowrap; }
  .decision button { padding-inline: 0.5rem; }
  .decision .primary { flex: 1; }
  .preview :global(.thing) { width: 3.3rem; }
}

@media (max-height: 480px) {
  :global(dialog.picker) { scroll-padding-bottom: 0; }
  .decision { position: static; }
}

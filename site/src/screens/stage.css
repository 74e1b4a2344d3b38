.stage {
  display: grid;
  grid-template-columns: min(26rem, 48%) minmax(0, 1fr);
  min-height: 18.2rem;
  overflow: hidden;
  scroll-margin-top: 7rem;
}

.stage > :global(.snapshot) { width: 100%; height: 100%; }

.words { position: relative; display: grid; gap: 0.5rem; align-content: center; padding: 1rem 1.4rem; border-left: 2px solid var(--ink); font-size: 1.03rem; line-height: 1.4; }
.words h2 { margin-top: -0.4rem; font-size: 1.6rem; line-height: 1.15; }
.words > :global(.stamp) { justify-self: start; font-size: 1rem; animation: thump 0.35s ease-out; }
.when { color: var(--faded); font: 700 0.8rem var(--typed); text-transform: uppercase; letter-spacing: 0.06em; }
.quoted::before { content: "“"; }
.quoted::after { content: "”"; }
.method { font-weight: 600; }
.aftermath { color: var(--red); }

.demands { display: flex; flex-wrap: wrap; gap: 0.4rem; }
.demands > span { display: inline-flex; gap: 0.4rem; align-items: center; padding: 0.15rem 0.7rem; border: 1.5px solid var(--rule); border-radius: 1rem; font-weight: 600; }

@keyframes thump { from { opacity: 0; scale: 2.2; } }

@media (max-width: 640px) {
  .stage { grid-template-columns: minmax(0, 1fr); }
  .words { padding: 1rem; border-top: 2px solid var(--ink); border-left: 0; }
}

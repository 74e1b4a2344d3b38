.grievances { display: grid; grid-template-columns: repeat(auto-fit, minmax(min(24rem, 100%), 1fr)); gap: 0.9rem 1.2rem; }
.grievances > header { grid-column: 1 / -1; }
.grievances h2 { font-size: 1.5rem; }

.grievance { display: flex; flex-direction: column; gap: 0.8rem; padding: 1rem; }
.grievance > header { display: flex; gap: 0.8rem; align-items: center; }
.grievance > header div { flex: 1; }
.grievance h3 { font-size: 1.25rem; }
.grievance :global(.thing) { flex: none; width: 4rem; }
.gone :global(.thing) { opacity: 0.4; filter: grayscale(0.8); }
.cause { color: var(--faded); }
.cost { --tone: var(--red); font-size: 1.3rem; }

.speech { display: flex; gap: 0.6rem; align-items: end; }
.speech :global(.portrait) { flex: none; width: 2.8rem; border: 2px solid var(--ink); border-radius: 50%; background: var(--paper); }
.speech blockquote { margin: 0; padding: 0.6rem 0.9rem; border: 0; border-radius: 1rem 1rem 1rem 0.2rem; background: var(--lining); color: inherit; line-height: 1.35; }

.grievance footer { display: flex; align-items: center; min-height: 3rem; margin-top: auto; padding-top: 0.8rem; border-top: 1px dashed var(--faded); }
.grievance footer button { flex: 0 1 auto; padding-block: 0.25rem; text-align: start; }

.account { display: grid; gap: 0.9rem; }
.account > header { display: flex; flex-wrap: wrap; gap: 0.4rem 1.1rem; align-items: center; }
.account h2 { margin-right: auto; font-size: 1.5rem; }
.tally { display: inline-flex; gap: 0.3rem; align-items: center; font-size: 1.2rem; }

.tags { columns: 18rem; column-gap: 1.2rem; }
.tag { margin-bottom: 1.2rem; break-inside: avoid; }
.tags:empty { display: none; }
.tag:nth-child(odd) { rotate: -0.7deg; }
.tag:nth-child(3n) { rotate: 0.8deg; }
.tag header { display: flex; gap: 0.8rem; align-items: center; }
.tag header div { display: grid; gap: 0.3rem; justify-items: start; }
.tag :global(.thing) { flex: none; width: 5rem; }
.tag.gone :global(.thing) { opacity: 0.4; filter: grayscale(0.8); }

.untouched { display: flex; flex-wrap: wrap; gap: 0.5rem 1.2rem; align-items: center; margin: 0; padding: 0.6rem 1rem; border: 2px dashed var(--rule); border-radius: 0.7rem; }
.untouched::before { content: "Never unpacked"; color: var(--faded); font: 700 0.85rem var(--typed); }
.untouched li { display: flex; gap: 0.3rem; align-items: center; margin: 0; }
.untouched :global(.thing) { width: 2.2rem; }

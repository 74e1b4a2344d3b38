.tag { margin-top: 1rem; }
header { display: flex; gap: 0.5rem; align-items: center; min-height: 2.2rem; }
header h3 { flex: 1; }

.ratings { display: flex; gap: 0.3rem; }
.ratings > span { display: inline-flex; padding: 0.1rem 0.45rem; border-radius: 1rem; }
.ratings .sought { background: var(--paper); box-shadow: 0 0 0 1.5px var(--ink); }

.repairs { display: grid; gap: 0.3rem; }
.repairs button { padding-block: 0.25rem; text-align: start; }
.gives { display: inline-flex; flex: none; gap: 0.3rem; margin-left: auto; }
.repairs small { text-align: center; }

.forecast { font-weight: 600; }
.answer, .forbidden, .grudge { color: #962a1d; font-weight: 600; }
.answer.granted { color: #175235; }
.choices { display: grid; grid-template-columns: 1fr 1fr; gap: 0.4rem; }
.choices button { padding-inline: 0.3rem; }
.choices .primary { grid-column: 1 / -1; }

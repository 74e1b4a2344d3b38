.history { display: grid; gap: 0.35rem; margin: 0; padding: 0.5rem 0 0; border-top: 1px dashed var(--faded); list-style: none; font-size: 0.87rem; }
.history li { margin: 0; }

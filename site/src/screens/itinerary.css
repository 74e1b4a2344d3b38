.legend { display: flex; flex-wrap: wrap; gap: 0.2rem 1.1rem; margin: 0 0 0.6rem; padding: 0; font-size: 0.85rem; }
.legend li { display: flex; gap: 0.3rem; align-items: center; margin: 0; }

.itinerary { padding: 0.9rem 1.1rem; font-size: 0.87rem; }
.itinerary h2 { font-size: 1.1rem; }
.itinerary p { margin: 0.2rem 0 0.5rem; color: var(--faded); line-height: 1.35; }
.itinerary ol { margin: 0; padding: 0; }
.itinerary li { display: grid; grid-template-columns: 5.6rem 1fr auto; align-items: center; margin: 0; border-top: 1px dotted var(--rule); }
.itinerary li:last-child { font-weight: 700; }

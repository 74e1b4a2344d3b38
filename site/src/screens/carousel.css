.carousel {
  display: grid;
  gap: 1rem;
  place-content: center;
  justify-items: center;
  grid-template-columns: minmax(0, 58rem);
  min-height: 100dvh;
  padding: 1rem;
  text-align: center;
}

svg { width: 100%; margin-bottom: 0.6rem; }
h1 { font-size: 1.8rem; }
p { max-width: 32rem; font-size: 1.05rem; }

/* Without animation, the other bags have already gone and the last one has arrived. */
.passing { translate: 900px 0; animation: pass 3s linear backwards; }
.last { translate: 400px 0; cursor: pointer; animation: arrive 2s 1.7s ease-out backwards; }
.slats { animation: roll 0.12s linear 28; }

@keyframes pass { from { translate: -100px 0; } }
@keyframes arrive { from { translate: -100px 0; } }
@keyframes roll { to { stroke-dashoffset: -40; } }

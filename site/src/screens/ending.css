.postcard {
  display: flex;
  flex-wrap: wrap;
  gap: 1.5rem;
  justify-self: center;
  max-width: 48rem;
  padding: 1.5rem;
  border: 9px solid;
  border-image: repeating-linear-gradient(45deg, var(--red) 0 14px, var(--paper) 14px 24px, #3f6fb5 24px 38px, var(--paper) 38px 48px) 9;
  border-radius: 0;
  outline: 2px solid var(--ink);
  rotate: -1deg;
}

.message { display: grid; flex: 1 1 20rem; gap: 0.5rem; align-content: center; font: italic 1.2rem/1.4 var(--font-heading); }
.address { display: grid; gap: 0.4rem; justify-items: center; align-content: center; margin-inline: auto; font-family: var(--typed); }
.address :global(.portrait) { width: 6rem; border: 5px dotted var(--paper); background: var(--lining); rotate: 4deg; }

.onward { justify-content: center; }
.closing :global([role="tablist"]) { margin: 0 0 -1rem; }
.pages { display: grid; gap: 2rem; margin: 0; padding: 0; }

.album { display: grid; grid-template-columns: repeat(auto-fill, minmax(15rem, 1fr)); gap: 1rem; }
.album h2 { grid-column: 1 / -1; font-size: 1.5rem; }
.album h2 small { color: var(--faded); font: 700 0.9rem var(--typed); }

figure { position: relative; margin: 0; padding: 0.6rem; border: 2px solid var(--ink); background: white; box-shadow: var(--drop); }
figure:nth-of-type(odd) { rotate: -1deg; }
figure:nth-of-type(3n) { rotate: 1.2deg; }
figure :global(.stamp) { position: absolute; top: 0.3rem; right: 0.2rem; rotate: 5deg; }
figcaption { margin-top: 0.5rem; color: var(--ink); font-size: 0.9rem; line-height: 1.3; }

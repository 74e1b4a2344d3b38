@import "stet/look";

/* What several screens share. Each screen's own rules are beside its .stet file. */
@palette { color: #b93a2b; gray: warm }

:root {
  color-scheme: light;
  --ink: #2b2433;
  --faded: #675a55;
  --paper: #fffaf0;
  --manila: #f6dfa9;
  --rule: #d6c4a5;
  --font-size: 15px;
  --red: #b93a2b;
  --green: #23704a;
  --amber: #8a5a00;
  --desk: #f2e7d2;
  --notice-height: 0rem;
  --drop: 3px 3px 0 rgb(43 36 51 / 0.85);
  --typed: ui-monospace, "Courier New", monospace;
  --font-heading: "Iowan Old Style", "Palatino Linotype", Palatino, Georgia, serif;
}

html, body { background: var(--desk); color: var(--ink); }
h1, h2, h3 { margin: 0; font-family: var(--font-heading); font-weight: 700; }
p { margin: 0; }
[tabindex="-1"]:focus { outline: none; }

button:not(.plain, .ghost, .link, [role="tab"]) { height: auto; min-height: 2.2rem; border: 2px solid var(--ink); font-weight: 600; white-space: normal; }
button:not(.plain, .ghost, .link, .primary, .danger, [role="tab"]) { background: var(--paper); color: var(--ink); }
button:not(.plain, .ghost, .link, .primary, .danger, [role="tab"]):hover:enabled { background: var(--manila); }

dialog { border: 2px solid var(--ink); background: var(--paper); }

/* The warning about saving stays up, so it has a strip of its own and lies over no button. */
:root:has(.notices) { --notice-height: 3.5rem; scroll-padding-top: var(--notice-height); }
.notices { position: sticky; top: 0; z-index: 1; background: var(--ink); color: var(--paper); }
.notices > * { display: flex; gap: 0.75rem; align-items: center; justify-content: center; min-height: var(--notice-height); margin: 0; padding: 0.25rem 0.75rem; line-height: 1.25; }
.notices button, #notices button { flex: none; padding-inline: 0.7rem; text-decoration: none; }

/* A toast's button has its label in place of a cross. */
.toast .toast-dismiss { flex: none; width: auto; padding-inline: 0.7rem; font-size: 0; }
.toast .toast-dismiss::after { content: attr(aria-label); font-size: 0.95rem; }

.paper { border: 2px solid var(--ink); border-radius: 0.7rem; background: var(--paper); box-shadow: var(--drop); }
.thing { display: block; overflow: visible; }
.noun { display: block; font-size: 0.82rem; font-weight: 600; line-height: 1.15; }
.dear { display: inline-flex; color: #c73a5c; }
.dear svg { fill: currentColor; }

.need-warmth { --need: #b8480f; }
.need-dignity { --need: #6d3fa3; }
.need-gift { --need: #1c7466; }
.need-string { --need: #2b5fa8; }
.need-icon { display: inline-flex; color: var(--need); }
.score { display: inline-flex; gap: 0.1em; align-items: center; color: var(--need); font-weight: 700; }
.score.nil { --need: #7d736b; font-weight: 400; }
.score.nil .need-icon { --need: inherit; }

/* The suitcases are alike outside, which is how this all started. Only the linings differ. */
.owner-you { --lining: #dbe8e4; --weave: #cfe0db; --accent: #2f7468; }
.owner-ottoline { --lining: #f3d9e2; --weave: #eccbd8; --accent: #8f2c5a; }
.owner-dev { --lining: #dfdcf5; --weave: #d3cff0; --accent: #4d43a8; }
.owner-bea { --lining: #e4e7c9; --weave: #d9ddb7; --accent: #556420; }

.case {
  position: relative;
  display: grid;
  grid-template-columns: repeat(4, minmax(0, 1fr));
  gap: 0.3rem;
  margin-top: 1rem;
  padding: 0.5rem;
  border: 10px solid #a8532f;
  border-radius: 1.3rem;
  background: repeating-linear-gradient(45deg, var(--lining) 0 12px, var(--weave) 12px 24px);
  box-shadow: 0 0 0 2px var(--ink), inset 0 0 0 2px var(--ink), 4px 5px 0 1px rgb(43 36 51 / 0.85);
}

/* The handle. */
.case::before {
  content: "";
  position: absolute;
  bottom: calc(100% + 11px);
  left: calc(50% - 3rem);
  width: 6rem;
  height: 1rem;
  border: 6px solid var(--ink);
  border-bottom: 0;
  border-radius: 0.8rem 0.8rem 0 0;
}

.case .pocket { position: relative; display: grid; place-items: center; gap: 0; padding: 0; border-radius: 0.6rem; text-align: center; }
.case button.pocket:hover { background: rgb(255 255 255 / 0.5); }
.case .vacant { border: 2px dashed rgb(43 36 51 / 0.18); }

.tag {
  position: relative;
  display: grid;
  gap: 0.45rem;
  align-content: start;
  padding: 1.5rem 1rem 1rem;
  border: 2px solid var(--ink);
  border-radius: 2.2rem 2.2rem 0.5rem 0.5rem;
  corner-shape: bevel bevel round round;
  background: var(--manila);
  box-shadow: var(--drop);
  line-height: 1.35;
}

/* The eyelet. */
.tag::before {
  content: "";
  position: absolute;
  top: 0.4rem;
  left: calc(50% - 0.5rem);
  width: 1rem;
  height: 1rem;
  border: 3px solid var(--red);
  border-radius: 50%;
  background: var(--desk);
}

.tag h3 { font-size: 1.25rem; }
.tag small { color: #574a45; }
.tag blockquote { margin: 0; padding: 0 0 0 0.6rem; border-left: 3px solid var(--amber); color: inherit; font: italic 1rem/1.3 var(--font-heading); overflow-wrap: anywhere; }

.stamp {
  padding: 0.05em 0.45em;
  border: 2px solid;
  border-radius: 0.3em;
  background: var(--paper);
  color: var(--tone, var(--faded));
  font: 700 0.85rem/1.2 var(--typed);
  white-space: nowrap;
  rotate: -4deg;
}

.verdict-triumph { --tone: var(--green); }
.verdict-scrape, .status-worn { --tone: var(--amber); }
.verdict-disaster, .status-used_up { --tone: var(--red); }
.status-given_away { --tone: #2b5fa8; }

/* The exchange and the ending are read from top to bottom. */
.closing { display: grid; grid-template-columns: minmax(0, 1fr); gap: 2rem; max-width: 72rem; margin: 0 auto; padding: 0.5rem clamp(0.75rem, 3vw, 1.5rem) 2rem; }

.snapshot { display: block; }
.flourish { animation: drop-in 0.5s ease-out; }

@keyframes drop-in {
  from { opacity: 0; translate: 0 -1.2rem; rotate: -12deg; }
}

@media (prefers-reduced-motion: reduce) {
  *, *::before, *::after { animation: none !important; transition: none !important; }
}

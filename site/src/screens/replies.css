.replies, form { display: flex; flex-flow: row wrap; gap: 0.4rem; min-width: 0; margin: 0; }
.replies { padding: 0.6rem 0.7rem 0.8rem; border: 0; border-top: 2px solid var(--ink); border-radius: 0; background: var(--manila); }
.replies:empty { display: none; }
form { width: 100%; }

button { flex: 1 1 40%; }
.wide, p { flex: 1 1 100%; }
p { font-size: 0.85rem; line-height: 1.25; text-align: center; }
.offer { color: var(--ink); font-weight: 600; }
/* When the focus scrolls to a reply, the offer above it comes into view too. */
.offer ~ button { scroll-margin-top: 4rem; }
textarea { max-height: 7rem; background: white; }

/* The phone is off to one side, so it draws the eye when it's your turn to speak. */
.replies:enabled > .primary { animation: beckon 1.4s 3; }

@keyframes beckon {
  from { box-shadow: 0 0 0 0 rgb(185 58 43 / 0.6); }
  to { box-shadow: 0 0 0 0.8rem rgb(185 58 43 / 0); }
}

.phone {
  grid-area: phone;
  position: sticky;
  top: calc(0.75rem + var(--notice-height));
  display: grid;
  grid-template: auto minmax(0, 1fr) auto / minmax(0, 1fr);
  height: clamp(26rem, 100dvh - 5.6rem - var(--notice-height), 50rem);
  overflow: hidden;
  border: 7px solid var(--ink);
  border-radius: 2rem;
  background: var(--paper);
}

header { display: flex; gap: 0.6rem; align-items: center; padding: 0.6rem 0.8rem; border-bottom: 2px solid var(--ink); background: var(--lining); }
header :global(.portrait) { flex: none; width: 3rem; border: 2px solid var(--ink); border-radius: 50%; background: var(--paper); }
h2 { font-size: 1.1rem; }

.thread { container-type: size; position: relative; display: flex; flex-direction: column; gap: 0.35rem; padding: 0.7rem; overflow-y: auto; scrollbar-width: thin; }

.bubble { flex: none; max-width: 86%; padding: 0.4rem 0.7rem; border-radius: 1rem; font-size: 0.93rem; line-height: 1.3; overflow-wrap: anywhere; animation: pop 0.2s ease-out; }
.bubble.stranger { align-self: start; border-bottom-left-radius: 0.2rem; background: var(--lining); }
.bubble.you { align-self: end; border-bottom-right-radius: 0.2rem; background: #2f7468; color: white; }
.bubble.note { align-self: center; color: var(--faded); font: 700 0.75rem/1.3 var(--typed); text-align: center; }
.bubble:has(:global(.snapshot)) { width: 18rem; }
/* A photo is 400 by 280, and shrinks so that it's never taller than the thread. */
.bubble :global(.snapshot) { width: min(100%, 100cqh * 400 / 280); margin: 0.25rem auto 0.35rem; border-radius: 0.6rem; }

.typing { display: flex; gap: 0.25rem; padding-block: 0.75rem; }
.typing i { width: 0.4rem; height: 0.4rem; border-radius: 50%; background: var(--accent); animation: blink 0.8s infinite; }
.typing i:nth-child(2) { animation-delay: 0.15s; }
.typing i:nth-child(3) { animation-delay: 0.3s; }

@keyframes pop { from { opacity: 0; scale: 0.9; } }
@keyframes blink { 50% { opacity: 0.25; } }

@media (max-width: 980px) {
  .phone { position: static; height: clamp(25rem, 100dvh - 25rem, 34rem); border-width: 5px; border-radius: 1.4rem; }
}

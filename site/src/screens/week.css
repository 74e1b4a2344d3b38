.week {
  display: grid;
  grid-template: "stage phone" auto "luggage phone" 1fr / minmax(0, 1fr) clamp(18rem, 26vw, 22rem);
  gap: 0.8rem 1.5rem;
  align-items: start;
  max-width: 88rem;
  margin: 0 auto;
  padding: 0 1.5rem 1rem;
}

.week > :global(.stage) { grid-area: stage; }

/* In one column, whichever part is waiting for you comes right after the scene. */
@media (max-width: 980px) {
  .week { grid-template: "stage" "phone" "luggage" / minmax(0, 1fr); padding: 0 0.75rem 1rem; }
  .week.choosing { grid-template-areas: "stage" "luggage" "phone"; }
}

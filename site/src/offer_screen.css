.banner {
  display: flex;
  align-items: center;
  justify-content: space-between;
  gap: 1rem;
  margin-bottom: 1.75rem;
  padding: clamp(1rem, 3vw, 1.75rem) clamp(1rem, 3vw, 2.25rem);
  border-radius: calc(var(--radius) * 1.5);
  background: var(--crop-tint);
  --gap: .6rem;
  --picture-size: clamp(4rem, 14vw, 10rem);
}

.banner :global(.badge), .banner :global(button.small) { background: var(--card) }
.note { max-width: 42rem; font: italic 1.1rem/1.45 var(--font-heading); white-space: pre-line }
.sides { display: grid; grid-template-columns: minmax(0, 1fr); gap: 2rem; align-items: start }
aside { --gap: .85rem }
aside :global(button) { width: 100% }

/* A grower who is at the door with a phone needs the checklist first. */
.checklist-first aside { order: 1 }

@media (min-width: 56rem) {
  .sides { grid-template-columns: 22rem minmax(0, 1fr) }
  .checklist-first aside { order: 0 }
}

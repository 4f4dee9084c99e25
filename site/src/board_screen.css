input[type=search] { width: min(24rem, 100%) }

.cards {
  display: grid;
  grid-template-columns: repeat(auto-fill, minmax(min(17rem, 100%), 1fr));
  gap: 1.25rem;
  padding: 0;
  list-style: none;
}

.offer-card {
  position: relative;
  display: flex;
  flex-direction: column;
  gap: .75rem;
  margin: 0;
  padding: 1.1rem;
  overflow: hidden;
}

/* The title's link covers the whole card. */
.offer-card h2 a { color: inherit; text-decoration: none }
.offer-card h2 a::after { content: ""; position: absolute; inset: 0 }
.offer-card:hover { border-color: var(--primary) }
.offer-card footer { justify-content: space-between; margin-top: auto; padding-top: .25rem }

.crate {
  display: flex;
  align-items: center;
  justify-content: space-between;
  margin: -1.1rem -1.1rem .1rem;
  padding: 1.1rem;
  background: var(--crop-tint);
}

.pile { white-space: nowrap }
.pile strong { display: block; font: 700 2.4rem/1 var(--font-heading) }

.heap { display: flex; --picture-size: 4.25rem }
.heap :global(img + img) { margin-inline-start: -1.9rem }
.heap :global(img) { filter: drop-shadow(-1px 1px 1px #0004) }
.heap :global(img:nth-child(1)) { rotate: -14deg }
.heap :global(img:nth-child(3)) { rotate: 14deg }

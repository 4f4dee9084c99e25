.portions { padding: 0; list-style: none }

.portions > li {
  display: grid;
  grid-template-columns: auto minmax(0, 1fr) auto;
  gap: .25rem .75rem;
  align-items: center;
  margin: 0;
  padding: .8rem;
  border-bottom: 1px solid var(--border);
}

.mine { background: color-mix(in srgb, var(--primary) 9%, transparent) }
.who { font-weight: 600 }
.gets { color: var(--muted-foreground); white-space: nowrap }
.gets strong { color: var(--foreground); font: 700 1.4rem var(--font-heading) }

.notes { grid-column: 2 / -1 }
.notes.replayed { visibility: hidden }
.below { display: flex; flex-wrap: wrap; grid-column: 2 / -1; gap: .25rem 1rem; align-items: center }
.pickup { justify-content: end; min-width: 6rem; margin-inline-start: auto }
.pickup:has(:global(button)) { min-width: 13rem }
.released .drawing { opacity: .35; filter: grayscale(1) }
.released .gets strong { text-decoration: line-through }

.drawing {
  display: flex;
  flex-wrap: wrap;
  flex: 1 1 14rem;
  align-items: center;
  min-height: var(--picture-size);
  --picture-size: 1.9rem;
}

.unmet { width: .6rem; height: .6rem; margin: .2rem; border: 1.5px solid var(--input); border-radius: 50% }
.bar { height: .9rem; border-radius: .45rem; background: var(--crop) }

@media (prefers-reduced-motion: no-preference) {
  .bar { transition: width .25s linear }
  .drawing :global(img) { transition: scale .2s }
  @starting-style { .drawing :global(img) { scale: .3 } }
}

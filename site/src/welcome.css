.welcome {
  display: grid;
  gap: 1.75rem 4rem;
  align-content: center;
  max-width: 62rem;
  min-height: 100dvh;
  margin-inline: auto;
  padding: 2rem 1.25rem;
}

hgroup { display: grid; gap: .6rem; --picture-size: 4.5rem }
h1 { font-size: clamp(2.2rem, 6vw, 3.4rem); line-height: 1.05 }
hgroup p { font-size: 1.15rem }

figure {
  display: grid;
  gap: .5rem;
  margin: 0;
  padding: 1.25rem;
  border-radius: calc(var(--radius) * 1.5);
  background: var(--crop-tint);
  --picture-size: min(2.1rem, 7vw);
}

figcaption { color: var(--foreground); font: 700 1.2rem var(--font-heading) }
figure .row { justify-content: space-between; gap: 0 }

@media (min-width: 56rem) {
  .welcome { grid-template-columns: 1fr 24rem }
  .way-in { grid-area: 1 / 2 / 3; align-self: center }
}

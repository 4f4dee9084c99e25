@import "stet/look";

@palette { color: #35742f; gray: warm }

:root {
  --background: light-dark(#faf7ee, #171812);
  --radius: .75rem;
  --spacing: 4.5px;
  --font-size: 1rem;
  --font-heading: "Iowan Old Style", Charter, "Palatino Linotype", Georgia, serif;
}

h1 { font-size: clamp(1.75rem, 5vw, 2.3rem) }
h2 { font: 700 1.4rem/1.25 var(--font-heading) }
.stats { display: grid; grid-template-columns: repeat(3, minmax(0, 1fr)); column-gap: 1rem }
form.card { max-width: none }
main { overflow-wrap: anywhere }
.brand { font: 700 1.2rem var(--font-heading) }
.brand img { width: 1.75rem }

.to-collect {
  margin-inline-start: .4em;
  padding: .05em .5em;
  border-radius: 1em;
  background: var(--primary);
  color: var(--primary-foreground);
  font-size: .85em;
}

/* Each crop has a color, and a tint of it to stand its picture on. */
[class*="crop-"] { --crop-tint: color-mix(in srgb, var(--crop) 20%, var(--card)) }
.crop-zucchini, .crop-greens, .crop-beans { --crop: #58a244 }
.crop-tomato, .crop-apple, .crop-berries { --crop: #e2553f }
.crop-pumpkin, .crop-carrot, .crop-other { --crop: #e58a2a }
.crop-pepper, .crop-lemon, .crop-pear { --crop: #d9b823 }
.crop-eggplant, .crop-plum { --crop: #9457a8 }

.picture { flex: none; width: var(--picture-size, 3rem); height: var(--picture-size, 3rem) }
.empty { --picture-size: 5rem }

.facts { display: grid; gap: .3rem; padding: 0; list-style: none }
.facts li, .address { display: flex; gap: .5rem; margin: 0 }
.address { white-space: pre-line }
:is(.facts, .address) svg { flex: none; margin-top: .25em; color: var(--muted-foreground) }

.sign-in { width: 100%; max-width: 24rem; margin-inline: auto }
.signed-out { visibility: hidden }
.sign-in-again { width: 26rem; border: 0; background: none; box-shadow: none }
.sign-in-again[open] { display: grid; gap: 1rem }
.sign-in-again > .row { order: -1 }
.sign-in-again::backdrop { background: var(--background) }
fieldset[name=code] { display: contents }
.sign-in button { width: 100% }

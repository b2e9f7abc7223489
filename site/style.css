@import "stet/look";

@palette { color: #2f625c; gray: warm }

:root {
  --night: #1c2f31;
  --paper: #fbf3e2;
  --ink: #33241a;
  --faded-ink: #6b5847;
  --rule: #cdbb9c;
  --tea: #a4500f;
  --crane: #f4c430;
  --font-heading: Georgia, "Iowan Old Style", "DejaVu Serif", serif;
}

h2 { font-family: var(--font-heading) }
body { background: var(--night) }

/* The page is as wide as it can be while the whole picture still fits the window's height. */
main {
  display: grid;
  grid-template-columns: minmax(0, 1fr) 18.5rem;
  gap: 0.9rem;
  align-content: center;
  max-width: max(52rem, (100dvh - 8.6rem) * 1000 / 640 + 21.4rem);
  min-height: 100dvh;
  margin: auto;
  padding: 0.9rem 1rem;
  background: none;
}

.masthead {
  grid-column: 1 / -1;
  display: flex;
  flex-wrap: wrap;
  align-items: center;
  gap: 0.6rem 1rem;
  color: var(--paper);
}
.masthead h1 { flex: 1; margin: 0; font-size: clamp(1rem, min(2.2vw, 4.2vh), 1.7rem); white-space: nowrap }
.masthead em { color: var(--crane); font-weight: 400 }

.tool { background: #2a4245; color: var(--paper) }
.tool:hover { background: #3a5a5e }
.tool:focus-visible { outline-color: var(--crane) }

.guide { background: var(--paper); color: var(--ink) }
.guide .shortcuts { display: block; columns: 2; column-gap: 2rem }

/* On a sideways screen the slip stays beside the picture, to give a finger somewhere to scroll. */
@media (orientation: portrait), (width < 568px) {
  main { grid-template-columns: minmax(0, 1fr); align-content: start; padding-inline: 0.4rem }
}

/* A short, sideways screen has height for one row above the picture, and the sentence under it. The
   picture takes what's left, and the slip gets the width that it gives up. */
@media (width >= 568px) and (height < 568px) {
  main {
    grid-template-columns:
      minmax(200px, calc((100dvh - 7rem) * 1000 / 640))
      minmax(min(18.5rem, 55vw), 1fr);
    row-gap: 0.4rem;
    padding: 0.4rem;
  }

  .masthead h1 { flex-basis: 100% }

  @media (width >= 700px) or (height < 420px) {
    .masthead { flex-wrap: nowrap }
    .masthead h1 { flex: 1 100 auto; min-width: 9rem; line-height: 1.1; white-space: normal }
    .masthead .row { flex: none }
  }

  /* This row is too short for the title as well as the rooms, so only a screen reader gets it. */
  @media (width < 700px) and (height < 420px) {
    .masthead h1 { position: absolute; clip-path: inset(50%) }
  }
}

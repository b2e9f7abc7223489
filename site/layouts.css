/* The page's three layouts. A window has just one, and no other sheet of ours switches by size.

   Layout    Window                             The slip is
   stacked   portrait, or under 568 wide        under the picture
   short     568 or wider, and under 568 high   beside a picture that shrinks to fit
   roomy     any other                          beside the picture

   Each 568 below is an edge between two layouts, so they all change together. Any other size is a
   step within a layout, and can change by itself. src/layout.tests has the tests.

   A view's own sheet comes after this one, so a selector here has to be more specific than there. */

/* Roomy, which the others start from. The page is as wide as it can be while the whole picture
   still fits the window's height. */
main {
  display: grid;
  grid-template-columns: minmax(0, 1fr) 18.5rem;
  gap: 0.9rem;
  align-content: center;
  max-width: max(52rem, (100dvh - 8.6rem) * 1000 / 640 + 21.4rem);
  min-height: 100dvh;
  margin: auto;
  padding: 0.9rem 1rem;
  background: none;
}

.masthead {
  grid-column: 1 / -1;
  display: flex;
  flex-wrap: wrap;
  align-items: center;
  gap: 0.6rem 1rem;
}
.masthead h1 { flex: 1; margin: 0; font-size: clamp(1rem, min(2.2vw, 4.2vh), 1.7rem); white-space: nowrap }

/* Stacked. A sideways screen avoids this if it can, so that a finger has the slip to scroll by. */
@media (orientation: portrait), (width < 568px) {
  main { grid-template-columns: minmax(0, 1fr); align-content: start; padding-inline: 0.4rem }
  .masthead nav { order: 1; flex-basis: 100%; max-width: none }

  /* A phone has too little sky for the card, so it goes under the sentence. */
  @media (width <= 620px) {
    .stage .verdict { grid-area: 3 / 1; width: 100%; margin: 0 }
  }

  /* On one line, the rooms' buttons would be too narrow for a finger. */
  @media (width <= 480px) {
    .masthead nav { display: grid; grid-template-columns: repeat(7, 1fr) }
  }
}

/* Short. There's height for one row above the picture, and the sentence under it. The picture takes
   what's left, and the slip gets the width that it gives up. */
@media (width >= 568px) and (height < 568px) {
  main {
    grid-template-columns:
      minmax(200px, calc((100dvh - 7rem) * 1000 / 640))
      minmax(min(18.5rem, 55vw), 1fr);
    row-gap: 0.4rem;
    padding: 0.4rem;
  }

  /* Under a small picture the sentence takes three lines, which have to fit in the same height. */
  .stage [role=status] { padding-inline: 0.4rem; font-size: 0.85rem; line-height: 1.15 }

  /* The title has a line of its own, unless it fits beside the rooms or there's no height for it. */
  .masthead h1 { flex-basis: 100% }

  @media (width >= 700px) or (height < 420px) {
    .masthead { flex-wrap: nowrap }
    .masthead h1 { flex: 1 100 auto; min-width: 9rem; line-height: 1.1; white-space: normal }
    .masthead .row { flex: none }

    /* If it doesn't fit there either, only a screen reader gets it. Both 700s change together. */
    @media (width < 700px) {
      .masthead h1 { position: absolute; clip-path: inset(50%) }
    }
  }

  /* A card that ran off the foot of the screen would scroll the picture away, to show its button. */
  @media (height < 380px) {
    .stage .verdict { gap: 0.4rem; width: min(25rem, 100% - 0.6rem); margin-block: 0.3rem; padding: 0.5rem }
    .verdict h2 { font-size: 1.2rem }
    .verdict .star { width: 2rem; height: 2rem }
  }
}

/* The controls come first on the slip, next to what they move. That's so in the stacked and short
   layouts, and in the lowest of the roomy windows. */
@media (orientation: portrait), (height <= 620px) {
  main .slip { padding-top: 0.8rem }
  .slip .controls { order: -1 }
}

.slip {
  display: flex;
  flex-direction: column;
  gap: 1rem;
  padding: 1.25rem;
  border-radius: 14px;
  background: var(--paper);
  color: var(--ink);
}

h2 { font-size: 1.55rem; line-height: 1.15 }
hgroup p { margin-top: 0.4rem; color: var(--faded-ink); line-height: 1.45 }

.cups { margin: 0; padding: 0; list-style: none; border-top: 1px dashed var(--rule) }
.cups li {
  display: flex;
  align-items: center;
  gap: 0.5rem;
  height: 2.2rem;
  border-bottom: 1px dashed var(--rule);
}

.letter { flex: none; width: 1.25rem; border-radius: 50%; color: white; font-size: 0.8rem; line-height: 1.25rem; text-align: center }
.kind { color: var(--ink) }
.kind::first-letter { text-transform: uppercase }
.kind-china { color: #d6497a }
.kind-teacup { color: #2f66c4 }
.kind-mug { color: #23855a }

.fate { padding: 0.05rem 0.5rem; border-radius: 1rem; background: var(--dark-paper); color: var(--faded-ink); font-size: 0.78rem }
.fate-lands { background: #c9f0d6; color: #14532d }
.fate-echoes { background: #cfe9f8; color: #17465f }
.fate-spills { background: #ffd6cf; color: #8f1d10 }
.served { background: #2f625c; color: white }

/* Side by side, two fates would crowd out the sips. They're stacked within the row's height, so that
   the slip holds still while the player aims. */
.fates { display: grid; justify-items: start; gap: 1px; white-space: nowrap }
.fates .fate:not(:only-child) { line-height: 1.1 }

/* Each sip is a drop, which is hollow once it's spilled. */
.sips { display: flex; gap: 4px; margin-left: auto }
.sips span {
  width: 11px;
  height: 11px;
  border: 1.5px solid var(--tea);
  border-radius: 0 50% 50%;
  background: var(--tea);
  rotate: 45deg;
  transition: background 0.4s, opacity 0.4s;
}
.sips .gone { background: transparent; opacity: 0.45 }

.tally { display: flex; justify-content: space-between; gap: 0.5rem; margin: 0 }
.tally div { display: block }
.tally dt, .tally small { font: 0.8rem var(--font-sans); color: var(--faded-ink) }
.tally dd { margin: 0; font-size: 1.7rem; font-weight: 700; line-height: 1.2 }

.legend { display: grid; grid-template-columns: repeat(4, 1fr); gap: 0.3rem 2px; margin: auto 0 0; font-size: 0.78rem }
.legend figcaption { grid-column: 1 / -1; margin: 0; color: var(--faded-ink) }
.legend span { padding: 0.15rem 0; border-radius: 4px; color: #1d1209; text-align: center }
.legend span:nth-of-type(1) { background: #43374a; color: white }
.legend span:nth-of-type(2) { background: #b0537d; color: white }
.legend span:nth-of-type(3) { background: #64a3a9 }
.legend span:nth-of-type(4) { background: #e9c468 }

/* High contrast drops backgrounds in any colors but its own, and these have a meaning. */
@media (forced-colors: active) {
  .sips span { background: CanvasText }
  .sips .gone { background: Canvas; opacity: 1 }
  .legend span { forced-color-adjust: none }
}

.controls { display: grid; gap: 0.5rem }

/* The three buttons share a line, since a laptop's screen has no height to spare for another. */
.controls .row { --gap: 0.25rem }
.controls .row button { flex: auto; gap: 0.2rem; padding-inline: 0.2rem; font-size: 0.875rem }
.controls .row button, .gap button { background: var(--dark-paper) }
.controls .row button:enabled:not([aria-disabled=true]):hover, .gap button:hover { background: #e6d4ae }
.force { display: grid; grid-template-columns: auto 1fr 3ch; align-items: center; gap: 0.7rem }
.force input { width: 100%; min-width: 0 }
.force b { text-align: right }

.weights { display: grid; grid-template-columns: 1fr 1fr; background: var(--dark-paper) }
.weights button { display: grid; gap: 0; height: auto; padding: 0.3rem 0; justify-items: center; color: var(--ink); line-height: 1.2 }
.weights button[aria-pressed=true] { background: var(--night); color: var(--crane) }
.weights b { text-transform: capitalize }
.weights small { color: inherit; font-size: 0.75rem }

/* The slider has a line to itself, so that a finger can find each of its 121 places. */
.gap { display: grid; grid-template-columns: auto auto 1fr auto; align-items: center; gap: 0.1rem 0 }
.gap label { margin-right: 0.7rem }
.gap b { text-align: center; white-space: nowrap }
.gap input { grid-column: 1 / -1; width: 100%; min-width: 0 }

/* Quick taps on these mustn't zoom the page. */
.gap button { width: 2.75rem; touch-action: manipulation }

.swing {
  height: 3rem;
  border: 0;
  background: var(--crane);
  box-shadow: 0 3px 0 #b98a0c;
  color: var(--ink);
  font-size: 1.15rem;
  font-weight: 700;
}
.swing:enabled:hover { background: #ffd54f }
.swing:enabled:active { box-shadow: none; translate: 0 3px }

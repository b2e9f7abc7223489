.slip {
  display: flex;
  flex-direction: column;
  gap: 1rem;
  padding: 1.25rem;
  border-radius: 14px;
  background: var(--paper);
  color: var(--ink);
}

h2 { font-size: 1.55rem; line-height: 1.15 }
hgroup p { margin-top: 0.4rem; color: var(--faded-ink); line-height: 1.45 }

.cups { margin: 0; padding: 0; list-style: none; border-top: 1px dashed var(--rule) }
.cups li {
  display: flex;
  align-items: center;
  gap: 0.5rem;
  height: 2.2rem;
  border-bottom: 1px dashed var(--rule);
}

.kind { color: var(--ink) }
.kind::first-letter { text-transform: uppercase }
.kind-china { color: #d6497a }
.kind-teacup { color: #2f66c4 }
.kind-mug { color: #23855a }

/* Each sip is a drop, which is hollow once it's spilled. */
.sips { display: flex; gap: 4px; margin-left: auto }
.sips span {
  width: 11px;
  height: 11px;
  border: 1.5px solid var(--tea);
  border-radius: 0 50% 50%;
  background: var(--tea);
  rotate: 45deg;
  transition: background 0.4s, opacity 0.4s;
}
.sips .gone { background: transparent; opacity: 0.45 }

.tally { display: flex; justify-content: space-between; gap: 0.5rem; margin: 0 }
.tally div { display: block }
.tally dt, .tally small { font: 0.8rem var(--font-sans); color: var(--faded-ink) }
.tally dd { margin: 0; font-size: 1.7rem; font-weight: 700; line-height: 1.2 }

.controls { display: grid; gap: 0.7rem; margin-top: auto }
.controls .row button { flex: 1; background: #efe2c6 }
.controls .row button:enabled:hover { background: #e6d4ae }
.force { display: grid; grid-template-columns: auto 1fr 3ch; align-items: center; gap: 0.7rem }
.force input { width: 100%; min-width: 0 }
.force b { text-align: right }

.swing {
  height: 3rem;
  border: 0;
  background: var(--crane);
  box-shadow: 0 3px 0 #b98a0c;
  color: var(--ink);
  font-size: 1.15rem;
  font-weight: 700;
}
.swing:enabled:hover { background: #ffd54f }
.swing:enabled:active { box-shadow: none; translate: 0 3px }

/* When the slip is under the picture, the controls stay next to what they move. */
@media (orientation: portrait), (max-width: 620px) {
  .controls { order: -1 }
}

/* The buttons get narrower before the row takes a line of its own, which a short screen can't spare. */
nav { display: flex; flex: 100 1 26.7rem; gap: 3px; max-width: 37.5rem }

button {
  display: grid;
  justify-content: center;
  justify-items: center;
  gap: 0;
  flex: 1;
  min-width: 0;
  padding: 0.3rem 0;
  border-radius: 8px;
  background: var(--dusk);
  color: var(--paper);
  line-height: 1.15;
}
button:hover { background: var(--lit-dusk) }
button:focus-visible { outline-color: var(--crane) }
button[aria-current=true] { box-shadow: inset 0 0 0 2px var(--crane) }

small { color: #5d7a7c; font-size: 0.6rem }
.earned { color: var(--crane) }

/* High contrast gives every star one color, so there a hollow one takes a missing one's place. */
@media (forced-colors: active) {
  /* The look exempts just the current button, and Chromium leaves old colors on one that changes. */
  button, button:hover { forced-color-adjust: none; border-color: ButtonText; background: ButtonFace; color: ButtonText }
  button:focus-visible { outline-color: CanvasText }
  button[aria-current=true] { background: ButtonText; box-shadow: none; color: ButtonFace }

  small, .earned { color: inherit }
  small span:not(.earned) { visibility: hidden }
  small span:not(.earned)::before { content: "☆"; position: absolute; visibility: visible; -webkit-text-stroke: 0.15px }
}

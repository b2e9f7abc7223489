nav { display: flex; gap: 3px }

button {
  display: grid;
  justify-content: center;
  justify-items: center;
  gap: 0;
  width: 2.5rem;
  min-width: 0;
  padding: 0.3rem 0;
  border-radius: 8px;
  background: #2a4245;
  color: var(--paper);
  line-height: 1.15;
}
button:hover { background: #3a5a5e }
button:focus-visible { outline-color: var(--crane) }
button[aria-current=true] { box-shadow: inset 0 0 0 2px var(--crane) }

small { color: #5d7a7c; font-size: 0.6rem }
.earned { color: var(--crane) }

@media (orientation: portrait), (max-width: 620px) {
  nav { order: 1; width: 100% }
  button { flex: 1 }
}

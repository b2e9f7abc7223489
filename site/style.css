@import "stet/look";
@import "./layouts.css";

@palette { color: #2f625c; gray: warm }

:root {
  --night: #1c2f31;
  --dusk: #2a4245;
  --lit-dusk: #3a5a5e;
  --paper: #fbf3e2;
  --dark-paper: #efe2c6;
  --ink: #33241a;
  --faded-ink: #6b5847;
  --rule: #cdbb9c;
  --tea: #a4500f;
  --crane: #f4c430;
  --font-heading: Georgia, "Iowan Old Style", "DejaVu Serif", serif;
}

h2 { font-family: var(--font-heading) }
body { background: var(--night) }

.masthead { color: var(--paper) }
.masthead em { color: var(--crane); font-weight: 400 }

.tool { background: var(--dusk); color: var(--paper) }
.tool:hover { background: var(--lit-dusk) }
.tool:focus-visible { outline-color: var(--crane) }

.guide { background: var(--paper); color: var(--ink) }
.guide .shortcuts { display: block; columns: 2; column-gap: 2rem }

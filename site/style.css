@import "stet/look";

@palette { color: #d9660b; gray: warm; buttons: ink }

:root {
  --radius: 8px;
  --font-tape: "Liberation Sans Narrow", "Arial Narrow", "Roboto Condensed", var(--font-sans);
}

/* The colors of tape, one for each player. They're all light, so they take dark ink in any theme. */
[data-hue="0"] { --tape: #e9e1cd }
[data-hue="1"] { --tape: #ff9f80 }
[data-hue="2"] { --tape: #ffd45e }
[data-hue="3"] { --tape: #94dd8f }
[data-hue="4"] { --tape: #86cbff }
[data-hue="5"] { --tape: #eba8f5 }
[data-hue="6"] { --tape: #6fe3d2 }
[data-hue="7"] { --tape: #b9b4ff }
[data-hue="8"] { --tape: #d6c49c }

.app {
  display: grid;
  grid-template-columns: 14.5rem minmax(0, 1fr);
  align-content: start;
  gap: 0 1.25rem;
  max-width: 96rem;
  margin-inline: auto;
  padding: 0 1.25rem 3rem;
}

.app > main { display: grid; grid-template-columns: minmax(0, 1fr); align-content: start; gap: 1rem }

.masthead { grid-column: 1 / -1; display: flex; align-items: center; gap: 1rem; min-height: 3.5rem }
.masthead h1 { display: flex; align-items: center; gap: 0.5rem; margin: 0; font-size: 1.25rem; white-space: nowrap }
.masthead h1 svg { color: var(--primary-text) }
.masthead p { margin: 0 }
.masthead .tools { display: flex; gap: 0.25rem; margin-inline-start: auto }

/* What takes the focus is scrolled clear of the warning at the foot of the window. */
:root:has(.unsaved) { scroll-padding-bottom: 10rem }

/* A caption above a widget, where a <label> would take the widget's chips for its name. */
.field { display: grid; gap: 0.375rem }
.field > span { font-weight: 500 }

/* A dialog's Delete button keeps away from its Save. */
footer > .apart { margin-inline-end: auto }

@media (max-width: 60rem) {
  .app { grid-template-columns: minmax(0, 1fr); padding-inline: 0.75rem }
}

/* Only the paperwork is printed. */
@media print {
  :root, body { background: none }
  .app, .app > main { display: block; padding: 0 }
  .masthead, .tour, .desk, .shortfall, .screen-only { display: none !important }
}

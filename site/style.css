@import "stet/look";

@palette { color: #1d6b4f; gray: warm }

/* Wherever the two systems appear together, the Ethiopian is ochre and the Gregorian is blue. */
:root {
  --ethiopian: light-dark(#94500a, #f0b45f);
  --gregorian: light-dark(#24508f, #93b9f2);
  --trouble: light-dark(#b3261e, #ff9a90);
  --question: light-dark(#d9a21b, #c99a2e);
  --paper: light-dark(#f7f3ea, #171512);
  --font-ethiopic: "Noto Sans Ethiopic", "Abyssinica SIL", Ebrima, Nyala, Kefa;
  --font-sans: system-ui, var(--font-ethiopic), sans-serif;
  --font-heading: Georgia, "Liberation Serif", var(--font-ethiopic), serif;
}

html, body { background: var(--paper) }

.ethiopian { color: var(--ethiopian) }
.gregorian { color: var(--gregorian) }
:lang(am-Latn) { text-transform: capitalize }

.date-stage { --stage: #2f9e6e }
.hours-stage { --stage: #9466d6 }
.repeat-stage { --stage: #1f9cb3 }

/* The band along the top is after tibeb, the woven border of a shawl. */
body::before {
  content: "";
  display: block;
  height: 18px;
  box-sizing: border-box;
  border-block: 3px solid #a8322a;
  background:
    linear-gradient(45deg, #17503c 25%, transparent 0 75%, #17503c 0) 0 0 / 12px 12px,
    linear-gradient(-45deg, #17503c 25%, #e8b73a 0 75%, #17503c 0) 0 0 / 12px 12px;
}

.app { max-width: 74rem; margin-inline: auto; padding: 0 clamp(0.75rem, 3vw, 2rem) 4rem }

.masthead { display: flex; flex-wrap: wrap; gap: 0.5rem 2rem; align-items: center; justify-content: space-between; padding-block: 1.25rem }
.masthead h1 { font-size: clamp(1.4rem, 4vw, 2rem) }
.today { display: flex; gap: 0.75rem; align-items: baseline; font-weight: 600 }
.corner { display: grid; gap: 0.3rem }
.screens { margin-bottom: 1.25rem }
.screens [role="tab"] { font-size: clamp(0.8rem, 3.5vw, 0.95rem) }

.panel { display: grid; grid-template-columns: minmax(0, 1fr); gap: 0.75rem; align-content: start; padding: 1rem }
.panel > * { margin-block: 0 }
.panel h2 { font-size: 1.2rem; overflow-wrap: anywhere }
.hint { display: block; color: var(--muted-foreground); font-size: 0.8125rem }

.converters { display: grid; grid-template-columns: repeat(auto-fit, minmax(min(30rem, 100%), 1fr)); gap: 1.5rem }
.converters > * { margin: 0 }

/* The department and the title give way, so that a row's buttons stay in view. */
.session-list .words { min-width: 6.5rem; white-space: normal; overflow-wrap: anywhere }
.session-list :is(th, td):not(:last-child) { padding-inline-end: 0.25rem }

/* A note is part of the row above it, on a phone too. */
.session-list tr:has(+ .moved-note), .session-list tr:has(+ .moved-note) > td { border-bottom: 0 }
.session-list .moved-note { border-bottom: 1px solid var(--border); background: none }
.session-list .moved-note td { height: auto; padding-block: 0 0.5rem; background: none; box-shadow: none; font-weight: 400; white-space: normal }

.room-dialog { width: min(32rem, 100%); max-width: calc(100vw - 1.5rem) }
.move-dialog { width: min(44rem, 100%); max-width: calc(100vw - 1.5rem) }

@page { margin: 14mm }

@media print {
  html, body { background: white; color-scheme: light }
  body::before, .no-print { display: none }
  .app { max-width: none; padding: 0 }
}

@import "stet/look";

@palette { color: #b4481f; gray: warm }

:root {
  --font-serif: "Iowan Old Style", Charter, "Palatino Linotype", Georgia, "Liberation Serif", serif;
  --paper: light-dark(#fffdf8, #1c1916);
  --counter: light-dark(#f8f2e7, #25211c);
  --rule: light-dark(#ebe2d2, #38322b);
  --highlight: light-dark(#fdf0c8, #3b321b);
  --setting: light-dark(#1d6a8a, #8cc8e2);
}

body { background: var(--paper) }

.bar { display: flex; align-items: center; gap: clamp(0.75rem, 3vw, 2rem); padding: 0 0.5rem 0 1rem; border-bottom: 1px solid var(--rule) }
.logo { display: flex; align-items: center; gap: 0.4rem; color: var(--primary-text); font: 700 1.4rem var(--font-serif) }
.tools { display: flex; margin-inline-start: auto }
.bar [role="tablist"] { flex: none; margin: 0; border: 0; box-shadow: none }
.bar [role="tab"] { height: 3.25rem }

@media screen {
  .app { display: grid; grid-template: auto minmax(0, 1fr) / minmax(0, 1fr); height: 100dvh }
  main [role="tabpanel"] { height: 100%; margin: 0; padding: 0; overflow-y: auto }
}

/* Paper gets the preview alone, freed from the panes that it scrolls in. */
@media print {
  body { background: none; print-color-adjust: exact }
  .bar, main [role="separator"], main:has(.recipe) :has(.editor):not(:has(.recipe)) { display: none !important }
  main :has(.recipe) { display: block !important; height: auto !important; overflow: visible !important }
  .diagram button, .servings button, .servings .segmented, .uses { display: none !important }
}

.caption {
  margin: 0 0.5rem 0.4rem;
  color: var(--muted-foreground);
  font-size: 0.75rem;
  font-weight: 700;
  letter-spacing: 0.09em;
  text-transform: uppercase;
}

.remark {
  padding: 0.1em 0.5em;
  border-radius: 1em;
  background: var(--rule);
  color: var(--foreground);
  font: 0.75rem var(--font-sans);
  white-space: nowrap;
}

.is-ingredient { color: var(--primary-text) }
.is-mixture { padding-block: 2px; border-radius: 4px; background: color-mix(in srgb, var(--hue, gray) 28%, transparent) }
.is-setting { color: var(--setting) }

[data-underline] { text-decoration: underline wavy var(--warning-mark) 1.5px; text-decoration-skip-ink: none; text-underline-offset: 0.22em }
[data-underline="error"] { text-decoration-color: var(--destructive) }

/* Each bowl keeps one color in the editor, the list, the method and the diagram. */
[data-hue="0"] { --hue: light-dark(#dca322, #d9a93c) }
[data-hue="1"] { --hue: light-dark(#c0703f, #d28a5c) }
[data-hue="2"] { --hue: light-dark(#6f9e4b, #85b461) }
[data-hue="3"] { --hue: light-dark(#b5628d, #cf82aa) }
[data-hue="4"] { --hue: light-dark(#3f9a9a, #58b3b3) }
[data-hue="5"] { --hue: light-dark(#5b7cc0, #7f9cdb) }
[data-hue="6"] { --hue: light-dark(#8a6cc0, #a78cdb) }

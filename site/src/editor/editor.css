.editor { display: flex; flex-direction: column; height: 100%; background: var(--counter) }
.scroller { flex: 1; min-height: 0; overflow-y: auto }
.scroller:focus-within { box-shadow: inset 3px 0 0 var(--ring) }
.sheet { position: relative; min-height: 100% }

/* These two have to wrap alike, so nothing below may change the width of a letter. */
.colors, textarea {
  padding: 1.5rem 1.25rem 4rem;
  font: 0.875rem/1.7 ui-monospace, "SF Mono", Menlo, Consolas, "Liberation Mono", monospace;
  font-variant-ligatures: none;
  letter-spacing: 0;
  overflow-wrap: break-word;
  white-space: pre-wrap;
}

textarea {
  position: absolute;
  inset: 0;
  width: 100%;
  max-width: none;
  height: 100%;
  max-height: none;
  overflow: hidden;
  border: 0;
  border-radius: 0;
  outline: 0;
  background: none;
  box-shadow: none;
  color: transparent;
  caret-color: var(--foreground);
  field-sizing: fixed;
  resize: none;
}

textarea::selection { background: color-mix(in srgb, var(--ring) 25%, transparent); color: transparent }

/* A phone zooms in on any field whose text is smaller than this. */
@media (pointer: coarse) {
  .colors, textarea { font-size: 1rem }
}

@media (forced-colors: active) {
  .colors { visibility: hidden }
}

.line > span { scroll-margin: 3rem }
.line { min-height: 1lh }
.heading { -webkit-text-stroke: 0.6px }
.aside { color: var(--muted-foreground) }

.problems { max-height: 30%; overflow-y: auto; border-top: 1px solid var(--rule) }

.problems > * {
  display: flex;
  align-items: start;
  justify-content: start;
  gap: 0.5rem;
  width: 100%;
  margin: 0;
  padding: 0.6rem 1.25rem;
  font-size: 0.875rem;
  line-height: 1.25;
  text-align: start;
}

.problems p { color: var(--success) }
.problems button { color: var(--warning) }
.problems button.error { color: var(--destructive) }
.problems button:hover { background: var(--rule) }

.catalog-tools { display: flex; flex-wrap: wrap; gap: 0.4rem; margin-bottom: 0.75rem }

.entry {
  padding: clamp(1rem, 4vw, 3rem);
  background: var(--sheet);
  border: 1px solid var(--rule);
  border-radius: 8px;
  font: 1.05rem/1.45 var(--font-heading);
  overflow-wrap: anywhere;
}

.entry h2 { margin: 0; font-size: 1.7rem }
.summary { margin: 0.25rem 0 1.25rem; padding-bottom: 1rem; border-bottom: 3px double var(--rubric); font-style: italic }

section { display: grid; grid-template-columns: 8rem minmax(0, 46rem); margin-top: 1rem }
section h3 { margin: 0; color: var(--rubric); font: inherit; font-variant: small-caps; font-weight: 700; letter-spacing: 0.03em }
section p { margin: 0 0 0.3rem; padding-left: 1.25rem; text-indent: -1.25rem; white-space: pre-line }

@media screen and (max-width: 40rem) {
  section { display: block }
}

@media print {
  .catalog-tools { display: none }
  .entry { padding: 0; border: 0; font-size: 11pt }
}

.heading {
  display: flex;
  flex-wrap: wrap;
  align-items: end;
  justify-content: space-between;
  gap: 0.75rem 2rem;
  margin-bottom: 1rem;
}

hgroup { min-width: 0; overflow-wrap: anywhere }
hgroup p { display: flex; flex-wrap: wrap; align-items: center; gap: 0.25rem 0.6rem }
hgroup button { font-size: 0.85rem }
.open-count { min-height: 0; height: auto; padding: 0.1rem 0.5rem; cursor: pointer }
h1 { font-size: 2rem; line-height: 1.1 }

.tally { display: flex; align-items: baseline; gap: 0.75rem; margin: 0 }
.sign { font: 1.4rem var(--font-heading); color: var(--muted-foreground) }
.term { display: grid; justify-items: center; font-size: 0.75rem; color: var(--muted-foreground) }
.term b { font: 1.75rem/1.1 var(--font-heading); color: var(--foreground) }
.term-lost b { color: var(--rubric) }
.term-inserted b { color: var(--azure) }
.term-surviving b { font-weight: 700 }

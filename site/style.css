@import "stet/look";

@palette { color: #9a2f22; gray: warm }

:root {
  --font-heading: "Iowan Old Style", "Palatino Linotype", Palatino, "Book Antiqua", Georgia, "Liberation Serif", serif;
  --radius: 6px;
  --toolbar-height: 3.25rem;
  --page-margin: 1.5rem;
  --desk: light-dark(#f5efe3, #1b1714);
  --sheet: light-dark(#fffdf8, #26211c);
  --rule: light-dark(#e2d8c4, #3d352c);
  --ink: light-dark(#4a3824, #dccbb0);
  --rubric: light-dark(#a82f1f, #f0917f);
  --verdigris: light-dark(#2c6e5c, #7cc7b1);
  --background: var(--sheet);
  --secondary: light-dark(#f0e8d7, #352e26);
  --gold: light-dark(#c98a00, #f0b93c);
  --azure: light-dark(#2f5f96, #8fb8e8);
  scroll-padding-block: 10rem 6rem;
}

body { background: var(--desk) }
h1, h2, h3 { font-family: var(--font-heading) }

/* Each text and scribe has one of these colors. */
.tint-0 { --tint: #2f6b5e }
.tint-1 { --tint: #34578f }
.tint-2 { --tint: #74478a }
.tint-3 { --tint: #8f5a10 }
.tint-4 { --tint: #8f3a55 }
.tint-5 { --tint: #56682a }

/* A titled part of the leaf's form. */
.part { display: grid; grid-template-columns: minmax(0, 1fr); gap: 0.5rem; padding-top: 0.75rem; border-top: 1px solid var(--rule) }
.part h3 { margin: 0; font-size: 1.05rem }

/* Two fields side by side. */
.pair { display: grid; grid-template-columns: repeat(2, minmax(0, 1fr)); align-items: start; gap: 0.75rem }

/* Toasts keep clear of the margin. */
.toasts { --toasts-inset: auto auto 1rem 1rem }

.workspace {
  display: grid;
  grid-template-columns: minmax(0, 1fr) 24rem;
  align-items: start;
}

.workspace > main { padding: 1.25rem var(--page-margin) 3rem }

/* A warning about saving stays in sight, and a leaf that's scrolled to keeps clear of it. */
main > .alert { position: sticky; top: calc(var(--toolbar-height) + 0.25rem); z-index: 3; margin-bottom: 1rem }
:root:has(main > .alert) { scroll-padding-top: 12rem }

/* The one about unreadable work may stay for weeks, so it scrolls away with the heading. */
main > .unreadable { position: static; flex-wrap: wrap; align-items: center }
.unreadable p { flex: 1 1 18rem }

[role="tabpanel"] { margin-top: 0.875rem }

/* The margin holds the discrepancies, or else the selected leaf. */
.margin {
  position: sticky;
  top: var(--toolbar-height);
  height: calc(100dvh - var(--toolbar-height));
  padding: 1.25rem;
  overflow-y: auto;
  background: var(--sheet);
  border-left: 1px solid var(--rule);
}

@media (max-width: 56rem) {
  :root { --page-margin: 0.75rem }
  .workspace { display: block }
  .margin { position: static; height: auto; border-left: 0; border-top: 1px solid var(--rule) }

  /* The leaf's form covers the lower half of the screen, and the diagram scrolls above it. */
  .workspace:has(.has-leaf) > main { padding-bottom: 55dvh }
  :root:has(.has-leaf) { scroll-padding-bottom: 60dvh }

  .margin.has-leaf {
    position: fixed;
    inset: auto 0 0;
    z-index: 2;
    height: 52dvh;
    padding: 0.75rem;
    border-radius: 12px 12px 0 0;
    box-shadow: 0 -4px 20px #0003;
  }
}

/* A printout has just the section that's showing. */
@media print {
  body { background: none }
  .workspace { display: block }
  .workspace > main { padding: 0 }
  .toolbar, .margin, .tools, main > .alert, [role="tablist"], main:has(.entry) .heading { display: none !important }
  .gathering { break-inside: avoid; print-color-adjust: exact }
}

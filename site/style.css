@import "stet/look";

@palette { color: #9a2f22; gray: warm }

:root {
  --font-heading: "Iowan Old Style", "Palatino Linotype", Palatino, "Book Antiqua", Georgia, "Liberation Serif", serif;
  --radius: 6px;
  --desk: light-dark(#f5efe3, #1b1714);
  --sheet: light-dark(#fffdf8, #26211c);
  --rule: light-dark(#e2d8c4, #3d352c);
  --ink: light-dark(#4a3824, #dccbb0);
  --rubric: light-dark(#a82f1f, #f0917f);
  --verdigris: light-dark(#2c6e5c, #7cc7b1);
  --gold: light-dark(#c98a00, #f0b93c);
  --azure: light-dark(#2f5f96, #8fb8e8);
}

body { background: var(--desk) }
h1, h2, h3 { font-family: var(--font-heading) }

/* Each text and scribe has one of these colors. */
.tint-0 { --tint: #2f6b5e }
.tint-1 { --tint: #34578f }
.tint-2 { --tint: #74478a }
.tint-3 { --tint: #8f5a10 }
.tint-4 { --tint: #8f3a55 }
.tint-5 { --tint: #56682a }

.workspace {
  max-width: 110rem;
  margin-inline: auto;
  padding: 1.25rem 1.5rem 3rem;
}

@media (max-width: 40rem) {
  .workspace { padding-inline: 0.75rem }
}

.tools { display: flex; flex-wrap: wrap; align-items: center; gap: 0.4rem; margin-bottom: 0.75rem }
.tools p { margin: 0 auto 0 0; font-size: 0.88rem }

.gatherings { display: flex; flex-wrap: wrap; gap: 0.875rem }

/* This takes up the slack in the last row, so that a lone gathering isn't stretched across it. */
.gatherings::after { content: ""; flex: 4 1 0; margin-left: -0.875rem }

.gathering {
  flex: 1 1 calc(var(--leaves) * 44px + 1.5rem);
  min-width: min(100%, 17rem);
  margin: 0;
  padding: 0.5rem 0.75rem 0.75rem;
  background: var(--sheet);
  border: 1px solid var(--rule);
  border-radius: 8px;
}

figcaption { display: flex; align-items: center; gap: 0.6rem; min-height: 2rem; white-space: nowrap }
figcaption h2 { margin: 0; font-size: 1.25rem; color: var(--rubric) }
.folios { font: 1rem var(--font-heading); color: var(--foreground) }
.sum { margin-left: auto; font-size: 0.8rem; color: var(--muted-foreground) }

.scroller { overflow-x: auto; padding-top: 0.25rem }
.plate { min-width: calc(var(--leaves) * 34px); max-width: calc(var(--leaves) * 52px); margin-inline: auto }

/* The bands for texts and scribes. */
.lane { position: relative; height: 1.35rem }
.lane.scribes { height: 1.15rem; margin: 2px 0 8px }

.band {
  position: absolute;
  inset-block: 0;
  text-indent: 0.25rem;
  overflow: hidden;
  text-overflow: ellipsis;
  white-space: nowrap;
}

.texts .band {
  --left-edge: 0 100%, 0 0;
  --right-edge: 100% 0, 100% 100%;
  background: var(--tint);
  color: #fff;
  font: italic 0.9rem/1.35rem var(--font-heading);
  text-indent: 0.55rem;
  clip-path: polygon(var(--left-edge), var(--right-edge));
}

.texts .left-whole { border-start-start-radius: 6px; border-end-start-radius: 6px }
.texts .right-whole { border-start-end-radius: 6px; border-end-end-radius: 6px }
.texts .left-torn { --left-edge: 6px 100%, 0 80%, 6px 60%, 0 40%, 6px 20%, 0 0 }

.texts .right-torn {
  --right-edge: calc(100% - 6px) 0, 100% 20%, calc(100% - 6px) 40%, 100% 60%, calc(100% - 6px) 80%, 100% 100%;
}

.scribes .band {
  --line: light-dark(var(--tint), color-mix(in oklab, var(--tint), white 45%));
  border-bottom: 2px solid var(--line);
  color: var(--line);
  font-size: 0.68rem;
  line-height: 1rem;
}

.scribes .left-whole { border-left: 2px solid var(--line) }

/* The leaves, which look like parchment or paper in the dark too. */
.leaves { display: grid; grid-template-columns: repeat(var(--leaves), 1fr) }

.leaf {
  --skin: #ecd9ae;
  --edge: #b79c68;
  position: relative;
  display: block;
  width: auto;
  min-width: 0;
  height: 3.9rem;
  margin-inline: 3px;
  padding: 0;
  border: 1px solid var(--edge);
  border-radius: 2px 5px 4px 2px;
  background:
    repeating-linear-gradient(#5a401f55 0 1px, transparent 1px 4px) 50% 1.15rem / 68% 1.35rem no-repeat,
    var(--skin);
  color: #3a2a14;
  transition: box-shadow 0.12s;
}

button.leaf { cursor: pointer }
button.leaf:hover { box-shadow: 0 0 0 2px var(--edge) }
button.leaf.is-picked { box-shadow: 0 0 0 2px var(--gold) }
button.leaf[aria-pressed="true"] { box-shadow: 0 0 0 2px var(--gold), 0 0 0 4px var(--ink) }

.leaf.is-inserted { --skin: #e4eefa; --edge: #6f95c2 }
.leaf.is-replacement { --skin: #dff0e6; --edge: #63a08a }

.leaf.is-lost {
  border: 1.5px dashed var(--rubric);
  background: repeating-linear-gradient(135deg, color-mix(in srgb, var(--rubric) 13%, transparent) 0 2px, transparent 2px 7px);
  color: var(--rubric);
}

.leaf.is-cancelled {
  border: 1px dotted var(--muted-foreground);
  background: linear-gradient(to top, var(--skin) 16%, transparent 0);
  color: var(--muted-foreground);
}

.leaf.is-queried::after {
  content: "?";
  position: absolute;
  top: -6px;
  left: -4px;
  width: 1rem;
  border-radius: 50%;
  background: #b3301e;
  box-shadow: 0 0 0 1.5px var(--sheet);
  color: #fff;
  font: 700 0.7rem/1rem var(--font-sans);
  text-align: center;
}

.written, .folio, .absence, .initial { position: absolute; font-family: var(--font-heading); line-height: 1 }
.written { top: 3px; right: 3px; max-width: 90%; overflow: hidden; font-size: 0.75rem; font-style: italic; white-space: nowrap }
.folio { inset: auto 0 3px; font-size: 0.95rem; font-weight: 700; text-align: center }
.absence { inset: 40% 0 auto; font-size: 0.85rem; font-style: italic; text-align: center }

.initial {
  top: 1.05rem;
  left: 13%;
  width: 1rem;
  background: var(--tint);
  box-shadow: 0 0 0 1.5px var(--skin);
  color: #f8e7b0;
  font-size: 0.8rem;
  font-weight: 700;
  line-height: 1rem;
  text-align: center;
}

/* Where the reading jumps. It hangs over the leaf's fore-edge. */
.jump {
  padding-inline: 0.2rem;
  border-radius: 3px;
  background: #4a3824;
  box-shadow: 0 0 0 1.5px var(--sheet);
  color: #fff;
  font: 700 0.7rem/0.9rem var(--font-sans);
  white-space: nowrap;
}

.leaf .jump { position: absolute; top: 1.75rem; right: -3px }

/* The folds. */
.folds { display: block; width: 100%; height: auto }
.folds path { fill: none; stroke: var(--ink); stroke-width: 2.25 }
.folds .is-original { stroke-linecap: square }
.folds circle { fill: var(--rubric) }
.folds .is-lost { stroke: var(--rubric); stroke-width: 1.5; stroke-dasharray: 4 4 }
.folds .is-cancelled { stroke: var(--muted-foreground); stroke-width: 1.5; stroke-dasharray: 1.5 3 }
.folds .is-inserted { stroke: var(--azure) }
.folds .is-replacement { stroke: var(--verdigris) }
.folds .is-picked { stroke: var(--gold); stroke-width: 3.5 }

.legend { margin-top: 1.25rem; font-size: 0.82rem; color: var(--muted-foreground) }
.legend ul { display: flex; flex-wrap: wrap; gap: 0.5rem 1.1rem; margin: 0 0 0.5rem; padding: 0; list-style: none }
.legend li { display: flex; align-items: center; gap: 0.3rem; margin: 0 }
.leaf.swatch { width: 1rem; height: 1.3rem }

// The lemmas that lacunae.stet uses.
part of lacunae

// No border stands inside a lacuna, so any mark there is that of a text on slips.
proof fn a_lacuna_passes_only_slips(
  lacuna: Lacuna,
  marks: [PlacedMark],
  passages: [Passage],
  leaves: [Leaf],
) {
  require reading.are_in_order(marks) and reading.are_passages_of(passages, marks)
  require is_taken_by_its_neighbors(lacuna, borders_among(marks, passages, leaves), leaves)
  claim gap_rules.passes_only_slips(lacuna, marks, leaves)

  borders = borders_among(marks, passages, leaves)
  prove reading.are_in_order(borders)
  prove every placed in borders { not (lacuna.from <= placed.leaf < lacuna.to) }
}

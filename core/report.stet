// What a graph's updates and collections have done, in total since it was made. A switch counts as
// a formula.
pub data Report {
  collections: Int = 0,
  signals_removed: Int = 0,
  formulas_frozen: Int = 0,
  words_freed: Int = 0,
  // The removed formulas that a source or an unlocked switch could still reach. Without collection,
  // each would have gone on being recalculated for nobody.
  wasteful_formulas_removed: Int = 0,
  // The times that an update has called a formula's function.
  recalculations: Int = 0,
  // Without collection there would have been at least this many more. The whole number can't be
  // known without doing that work, so a removed formula counts only when the oldest of its inputs
  // that survived it changes.
  recalculations_avoided: Int = 0,
}

Report is Shown {
  fn text(self) -> Text {
    [
      "collections:               {@collections.with_commas()}",
      "signals removed:           {@signals_removed.with_commas()}",
      "formulas frozen:           {@formulas_frozen.with_commas()}",
      "words freed:               {@words_freed.with_commas()}",
      "wasteful formulas removed: {@wasteful_formulas_removed.with_commas()}",
      "recalculations done:       {@recalculations.with_commas()}",
      "recalculations avoided:    at least {@recalculations_avoided.with_commas()}",
    ].join("\n")
  }
}

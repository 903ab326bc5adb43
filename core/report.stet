// What a graph's collections have done, in total since it was made.
pub data Report {
  collections: Int = 0,
  signals_removed: Int = 0,
  formulas_frozen: Int = 0,
  words_freed: Int = 0,
}

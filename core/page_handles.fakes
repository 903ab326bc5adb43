// A page whose next generation will be its last.
pub fn nearly_worn_out() -> PageHandles {
  PageHandles { current: Generation.max_value() - 1, spent: u64.max_value() }
}

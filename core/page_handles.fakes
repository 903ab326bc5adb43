// A page whose next generation will be its last.
pub fn nearly_worn_out() -> PageHandles {
  PageHandles { current: Generation.max_value() - 1, spent: u64.max_value() }
}

// Skips to the end of the last generation, and keeps the handles that are in use.
pub fn wear_out(edit handles: PageHandles) {
  handles.start_generation()
  (handles.current, handles.spent) = (Generation.max_value(), u64.max_value())
}

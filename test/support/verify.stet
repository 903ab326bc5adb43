// A script's way to fail, since only a test can use `expect`.
pub fn verify(holds: Bool, what: Str) {
  if not holds { panic("it isn't true that {what}") }
}

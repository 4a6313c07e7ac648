// Ways for a test to look at why a call is refused.

// The error that a call fails with, or none if it's accepted.
pub fn refusal<T, E>(call: fn() -> T fails E) -> E? {
  _ = call() catch e { return e }
  none
}

// That error's message, or "accepted".
pub fn message<T, E: Shown>(call: fn() -> T fails E) -> Text {
  if refusal(call) is some(error) { "{error}" } else { "accepted" }
}

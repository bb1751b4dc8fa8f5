// Turns a call into text, so that a test can compare refusals just as it does results.

import totes { Refusal, TooHeavy }

// Returns the call's result, or else the message that it was refused with.
pub fn answer<T: Shown>(call: fn() -> T fails Refusal | TooHeavy) -> Text {
  "{call()}" catch refusal { "{refusal}" }
}

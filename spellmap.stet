// A map that treats differently written keys as one, and remembers how they were written.

pub module

import ./normalization

pub type Step = normalization.Step

// Returns the normalized form of a spelling, by running each step once, in order.
pub fn normalize(steps: [Step], spelling: Str) -> Text { normalization.normalize(steps, spelling) }

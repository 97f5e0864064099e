// What a tank's evidence needs in order to be clear, besides the strength that the policy asks for.

pub const min_spans = 7  // Fewer don't show how noisy the records are.
pub const min_spans_since_onset = 3  // A shorter gain could be one misread dip.
pub const size_factor = 2.0  // how far the tank's measure of the error may be from the inspector's

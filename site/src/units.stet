// Lengths are whole micrometers, so that both centimeters and inches are exact. In millimeters,
// three 24-inch places would come out a hair longer than a 72-inch table.
pub const mm = 1_000
pub const cm = 10_000
pub const inch = 25_400

// Weights are whole grams.
pub const kg = 1_000

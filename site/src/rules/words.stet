// The names and sentences that the page uses.

// The D is for diesel railcar, as in any Japanese train number.
pub fn train(number: Size) -> Text { "{number}D" }

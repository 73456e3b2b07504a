// The lengths that the caller chose for a board, in steps.

// `margin` is the board's. `own_margins` has each group's, which is the board's if it gave none.
pub data Measures { margin: F64, spacing: F64, own_margins: List<F64> }

pub fn Measures.has_boards_margin(self, group: Int) -> Bool { @own_margins[group] == @margin }

// How much wider a group's own margin is than the board's. It's negative for a thin group.
pub fn Measures.extra_margin(self, group: Int) -> F64 { @own_margins[group] - @margin }

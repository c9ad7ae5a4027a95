// How many ticks a correction or a SAT sentence may run behind the positions, or ahead of them.

pub const max_spread = 20

pub type Spread = Int where 0 <= it <= max_spread

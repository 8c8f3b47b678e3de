// Where things are at the end of the runway. The back of the box is at x = 0.
import ./vector { at }

// Where the tip of the pole lodges.
pub const box = at(0, -0.2)

pub const bar_x = 0.8

pub const mat_front = -1.6
pub const mat_back = 5.6
pub const mat_height = 0.72

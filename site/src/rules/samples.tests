// What the rules' tests share.
import ./crank { Crank }

// It spins at a radian a second, and doesn't reverse for a minute.
pub const steady = Crank { first_spin: 1000, top_spin: 1000, stroke_seconds: 60 }

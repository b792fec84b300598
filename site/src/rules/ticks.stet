// The rules move in fixed ticks, so a race plays the same at any frame rate.

pub const per_second = 120
pub const seconds: F64 = 1.0 / F64(per_second)

// A higher role may do all that a lower one may. Whoever signs up starts as a student.
pub const student = 0
pub const ta = 1
pub const instructor = 2

// A kiosk has no role. The library makes its id from this and its key's id.
pub const kiosk_prefix: Str = "key:"

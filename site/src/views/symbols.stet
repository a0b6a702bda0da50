// Small shapes that several views draw. Each is about 20 units wide, round the origin.

pub const heart: Literal =
  "M0 8.5C-13 0-10-9.5-4.5-8.5-2.5-8.2-1-7 0-5 1-7 2.5-8.2 4.5-8.5 10-9.5 13 0 0 8.5z"

pub const cross: Literal = "M-5-5 5 5M5-5-5 5"
pub const ring: Literal = "M-6 0a6 6 0 1 0 12 0 6 6 0 1 0-12 0"

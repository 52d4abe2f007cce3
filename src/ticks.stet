// The game counts time in ticks, so a span of it is written as `6 * second`.

pub const tick_length = 500ms
pub const second = 1s.ms() / tick_length.ms()
pub const minute = 60 * second

// The world moves in ticks of equal length, and keeps its times as a count of them.
pub module

pub const ticks_per_second = 30
pub const tick_seconds: F32 = 1.0 / 30.0

pub fn seconds(ticks: Int) -> F32 { F32(ticks) * tick_seconds }

pub fn ticks(seconds: F32) -> Int { (seconds / tick_seconds).round().to_int_clamped() }

// How far back "lately" goes.
pub const lately_days = 14

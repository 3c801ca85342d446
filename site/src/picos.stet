// Times are whole picoseconds, so they add up exactly. A large file on a slow link can take
// centuries, which is why they need 128 bits.
pub type Picos = i128

pub const microsecond: Picos = 1_000_000
pub const millisecond: Picos = 1000 * microsecond
pub const second: Picos = 1000 * millisecond

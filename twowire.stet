// A master for a two-wire bus (I²C), for a board that has two spare pins and no bus controller.

pub module

import ./master/timing

pub type PulseTicks = timing.PulseTicks

pub type Speed = timing.Speed
pub type TickNs = timing.TickNs
pub type Timing = timing.Timing

pub const standard: Speed = timing.standard
pub const fast: Speed = timing.fast
pub const fast_plus: Speed = timing.fast_plus

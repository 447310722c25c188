// The layouts that several files of tests use.

import interleave { Layout }

pub fn helix() -> Layout { Layout(3, :helical(2)) }

pub fn three_lines() -> Layout { Layout(5, :staggered(3, 1)) }

// This is DVB's.
pub fn twelve_lines() -> Layout { Layout(204, :staggered(12, 17)) }

// Designs and runs interleavers, which reorder symbols before they're sent so that a burst of
// damage lands thinly across many codewords.

pub module

import ./layout

pub type Count = layout.Count
pub type Shape = layout.Shape
pub type BadShape = layout.BadShape
pub type Layout = layout.Layout

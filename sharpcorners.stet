// Bakes outlines into tiny three-channel distance bitmaps, and draws those at any size with their
// corners still sharp.

pub module

import ./core/curves
import ./core/filling

pub type Point = curves.Point
pub type Step = curves.Step
pub type Outline = curves.Outline
pub type FillRule = filling.FillRule

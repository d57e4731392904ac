// Draws reduced grayscale views straight from run-length scans of black-and-white pages.

pub module

import ./geometry

pub type Term = geometry.Term

pub const max_side = geometry.max_side

pub type Side = geometry.Side
pub type Coordinate = geometry.Coordinate
pub type Scale = geometry.Scale
pub type ScaleError = geometry.ScaleError
pub type Viewport = geometry.Viewport

// Groups birdsong syllables by k-means.

pub module

import ./core/geometry

pub type Coordinate = geometry.Coordinate

// Four features, each from 0 to 255, such as duration, pitch, sweep and noisiness. They have equal
// weight, so scale them first.
pub type Syllable = geometry.Syllable

// The same four features, each multiplied by `steps_per_unit`.
pub type Centre = geometry.Point

pub const steps_per_unit = geometry.steps_per_unit

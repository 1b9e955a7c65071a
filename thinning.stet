// Thins an antenna or sonar array: decides which elements stay on, and which phase dither each one
// gets, from a keyed hash of array, beam and element.

pub module

must not panic

import ./rule

pub type Amplitude = rule.Amplitude
pub type PhaseBits = rule.PhaseBits
pub type Setting = rule.Setting

pub const full_amplitude: Amplitude = rule.full_amplitude

// Thins and steers an antenna or sonar array: decides which elements stay on, and which shifter
// code or dither step each one gets, from a keyed hash of array, beam and element.
//
// The claims write out their limits, so that they don't follow a slip in the code's constants.

pub module

must not panic

part proofs/thinning

import ./floats
import ./hashing { BeamHasher }
import ./rule
import ./steering
import ./switching { Aim, Switch, element_count }

// A taper amplitude in units of 2^-32, from 0 to `full_amplitude` inclusive.
pub type Amplitude = rule.Amplitude

// This is 2^32, and not 0xffff_ffff.
pub const full_amplitude: Amplitude = rule.full_amplitude

// A phase shifter's number of bits, from 0 to 32.
pub type PhaseBits = rule.PhaseBits

// A phase in units of 2^-32 of a turn, which is any u32.
pub type Phase = steering.Phase

// A beam's aim: `x`, `y` and `z` are its phase per unit of distance along each axis.
pub type Slopes = steering.Slopes

// An element's `x`, `y` and `z`, in a unit of your choice.
pub type Position = steering.Position

// How an ideal phase becomes a code: `:dithered` by the element's hash, or to the `:nearest`.
pub type Rounding = steering.Rounding

// Either `:off`, or `:on(step)` with a dither step below 2^phase_bits.
pub type Setting = rule.Setting

// What a phase shifter is sent, which is below 2^phase_bits. `u32(code)` gives its number.
pub type Code = steering.Code

// Either `:off`, or `:on(code)`.
pub type Drive = steering.Drive

// Returns the amplitude nearest to a fraction from 0 to 1, or the larger of two that are equally
// near. A window's formula can miss 0 or 1 by a rounding error, so a fraction that's up to 2^-20
// out of range gives zero or full amplitude. Returns none for any other, or for NaN, since thinning
// can't give a taper that really goes negative or above 1.
pub fn amplitude_of(fraction: F64) -> Amplitude? {
  claim result == floats.amplitude_of(fraction)
  claim never panics

  floats.amplitude_of(fraction)
}

// Returns the phase nearest to a number of turns, or the larger of two that are equally near, and
// then drops whole turns. Returns none for NaN or an infinity.
pub fn phase_of(turns: F64) -> Phase? {
  claim result == floats.phase_of(turns)
  claim never allocates
  claim never frees

  floats.phase_of(turns)
}

// Returns the slopes that aim a beam along three direction cosines, which needn't have length 1.
// The wavelength is in the positions' unit. Returns none if a cosine isn't from -1 to 1, if the
// wavelength isn't finite and above zero, or if a cosine divided by the wavelength isn't finite.
pub fn slopes_of(cosine_x: F64, cosine_y: F64, cosine_z: F64, wavelength: F64) -> Slopes? {
  claim (result is not none)
    == (wavelength.is_finite()
      and wavelength > 0.0
      and every cosine in [cosine_x, cosine_y, cosine_z] {
        -1.0 <= cosine <= 1.0 and (-cosine / wavelength).is_finite()
      })

  claim if result is some(slopes) {
    phase_of(-cosine_x / wavelength) == slopes.x
      and phase_of(-cosine_y / wavelength) == slopes.y
      and phase_of(-cosine_z / wavelength) == slopes.z
  }

  claim never allocates
  claim never frees

  Slopes {
    x: try floats.slope_of(cosine_x, wavelength),
    y: try floats.slope_of(cosine_y, wavelength),
    z: try floats.slope_of(cosine_z, wavelength),
  }
}

// What a controller knows about one array. It never changes, so tasks can share it.
pub type Thinner { key: [u8; 16], pub readonly array_id: u64, pub readonly phase_bits: PhaseBits }

pub fn Thinner.new(key: [u8; 16], array_id: u64, phase_bits: PhaseBits) -> Thinner {
  claim result.key == key and result.array_id == array_id and result.phase_bits == phase_bits

  Thinner { key, array_id, phase_bits }
}

// Returns one element's setting for a beam. An amplitude below `floor` is raised to it, unless it's
// zero, which is always off.
pub fn Thinner.setting(
  self,
  beam: u64,
  element: u32,
  amplitude: Amplitude,
  floor: Amplitude = 0,
) -> Setting uses nothing {
  spec hash = hashing.published_hash(@key, @array_id, beam, element)

  claim result == rule.setting_for(hash, rule.raise(amplitude, floor), @phase_bits)
  claim rule.is_safe(result, amplitude, @phase_bits)
  claim never allocates
  claim never frees
  claim never panics
  claim terminates

  raised = rule.raise(amplitude, floor)
  rule.setting_for(hashing.element_hash(@key, @array_id, beam, element), raised, @phase_bits)
}

// Overwrites `settings` with a beam's pattern. A controller that drives only part of the array
// passes that part's amplitudes, and the number of its first element. `floor` is as in `setting`.
pub fn Thinner.fill_pattern(
  self,
  beam: u64,
  amplitudes: [Amplitude],
  edit settings: [Setting],
  first_element: u32 = 0,
  floor: Amplitude = 0,
) fails PatternError uses nothing {
  claim succeeds
    == (settings.size == amplitudes.size and first_element + amplitudes.size <= 1 << 32)
  claim (fails :sizes_differ) == (settings.size != amplitudes.size)
  claim (fails :too_many_elements)
    == (settings.size == amplitudes.size and first_element + amplitudes.size > 1 << 32)
  claim if fails { settings == old settings }
  claim if succeeds {
    every i in 0..amplitudes.size {
      settings[i] == @setting(beam, u32(first_element + i), amplitudes[i], floor)
    }
  }

  claim never allocates
  claim never frees
  claim never panics
  claim terminates

  if settings.size != amplitudes.size { fail :sizes_differ }
  if Int(first_element) + amplitudes.size > element_count { fail :too_many_elements }

  switch = Switch { hasher: BeamHasher(@key, @array_id, beam), phase_bits: @phase_bits, floor }
  switching.fill_settings(switch, first_element, amplitudes, edit settings)

  prove every i in 0..amplitudes.size {
    settings[i] == @setting(beam, u32(first_element + i), amplitudes[i], floor)
  } by {
    hashing.beam_hasher_is_published(@key, @array_id, beam, u32(first_element + i))
  }
}

// Returns one element's drive for a beam. It's on exactly when its `setting` is, at the same floor.
pub fn Thinner.steer_element(
  self,
  beam: u64,
  slopes: Slopes,
  element: u32,
  amplitude: Amplitude,
  position: Position,
  calibration: Phase,
  rounding: Rounding = :dithered,
  floor: Amplitude = 0,
) -> Drive uses nothing {
  spec hash = hashing.published_hash(@key, @array_id, beam, element)

  claim result == steering.drive_for(
    hash,
    rule.raise(amplitude, floor),
    @phase_bits,
    steering.ideal_phase(slopes, position, calibration),
    rounding,
  )
  claim (result is :on(_)) == (@setting(beam, element, amplitude, floor) is :on(_))
  claim never allocates
  claim never frees
  claim never panics
  claim terminates

  steering.drive_for(
    hashing.element_hash(@key, @array_id, beam, element),
    rule.raise(amplitude, floor),
    @phase_bits,
    steering.ideal_phase(slopes, position, calibration),
    rounding,
  )
}

// Overwrites `drives` with each element's drive for a beam. A controller that drives only part of
// the array passes that part's lists, and the number of its first element. `floor` is as in
// `setting`.
pub fn Thinner.steer(
  self,
  beam: u64,
  slopes: Slopes,
  amplitudes: [Amplitude],
  positions: [Position],
  calibrations: [Phase],
  edit drives: [Drive],
  first_element: u32 = 0,
  rounding: Rounding = :dithered,
  floor: Amplitude = 0,
) fails SteeringError uses nothing {
  spec sizes_match = amplitudes.size == positions.size == calibrations.size == drives.size

  claim succeeds == (sizes_match and first_element + amplitudes.size <= 1 << 32)
  claim (fails :sizes_differ) == not sizes_match
  claim (fails :too_many_elements) == (sizes_match and first_element + amplitudes.size > 1 << 32)
  claim if fails { drives == old drives }
  claim if succeeds {
    every i in 0..amplitudes.size {
      drives[i] == @steer_element(
        beam,
        slopes,
        u32(first_element + i),
        amplitudes[i],
        positions[i],
        calibrations[i],
        rounding,
        floor,
      )
    }
  }

  claim never allocates
  claim never frees
  claim never panics
  claim terminates

  size = amplitudes.size
  if positions.size != size or calibrations.size != size or drives.size != size {
    fail :sizes_differ
  }

  if Int(first_element) + size > element_count { fail :too_many_elements }

  switch = Switch { hasher: BeamHasher(@key, @array_id, beam), phase_bits: @phase_bits, floor }
  aim = Aim { slopes, rounding }
  switching.fill_drives(
    switch,
    aim,
    first_element,
    amplitudes,
    positions,
    calibrations,
    edit drives,
  )

  prove every i in 0..amplitudes.size {
    drives[i] == @steer_element(
      beam,
      slopes,
      u32(first_element + i),
      amplitudes[i],
      positions[i],
      calibrations[i],
      rounding,
      floor,
    )
  } by {
    hashing.beam_hasher_is_published(@key, @array_id, beam, u32(first_element + i))
  }
}

pub type PatternError = sizes_differ | too_many_elements

PatternError is Shown {
  fn text(self) -> Text {
    match self {
      :sizes_differ => "a pattern needs exactly one setting for each amplitude"
      :too_many_elements => "an element's number can't be above {u32.max_value()}"
    }
  }
}

// These are PatternError's cases, in words that cover a steered switch's four lists.
pub type SteeringError = sizes_differ | too_many_elements

SteeringError is Shown {
  fn text(self) -> Text {
    match self {
      :sizes_differ =>
        "steering needs exactly one position, calibration and drive for each amplitude"
      :too_many_elements => "{PatternError.too_many_elements}"
    }
  }
}

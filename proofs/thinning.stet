// The rules that relate several of the public calls, or two calls of the same one.

part of thinning

// Rounding never turns a taper's slope around.
pub proof fn amplitudes_keep_their_order(lower: F64, higher: F64) {
  require lower <= higher
  claim if amplitude_of(lower) is some(low) and amplitude_of(higher) is some(high) { low <= high }

  prove lower * F64(1 << 33) <= higher * F64(1 << 33)
}

// A window's rounding error never turns on an element that should be off, or the reverse.
pub proof fn a_taper_keeps_its_extremes(
  thinner: Thinner,
  beam: u64,
  slopes: Slopes,
  element: u32,
  fraction: F64,
  amplitude: Amplitude,
  position: Position,
  calibration: Phase,
  rounding: Rounding,
  floor: Amplitude,
) {
  spec setting = thinner.setting(beam, element, amplitude, floor)
  spec drive =
    thinner.steer_element(beam, slopes, element, amplitude, position, calibration, rounding, floor)

  require amplitude_of(fraction) == amplitude

  claim if fraction <= 0.0 { setting is :off and drive is :off }
  claim if fraction >= 1.0 { setting is :on(_) and drive is :on(_) }
}

// Raising an element's amplitude never turns it off, or changes its dither.
pub proof fn more_amplitude_keeps_the_setting(
  thinner: Thinner,
  beam: u64,
  element: u32,
  lower: Amplitude,
  higher: Amplitude,
  floor: Amplitude,
) {
  require lower <= higher
  claim if thinner.setting(beam, element, lower, floor) is :on(step) {
    thinner.setting(beam, element, higher, floor) == :on(step)
  }
}

// Nor does raising the floor.
pub proof fn more_floor_keeps_the_setting(
  thinner: Thinner,
  beam: u64,
  element: u32,
  amplitude: Amplitude,
  lower: Amplitude,
  higher: Amplitude,
) {
  require lower <= higher
  claim if thinner.setting(beam, element, amplitude, lower) is :on(step) {
    thinner.setting(beam, element, amplitude, higher) == :on(step)
  }
}

// Raising the floor never turns a steered element off, or changes its code.
pub proof fn more_floor_keeps_the_drive(
  thinner: Thinner,
  beam: u64,
  slopes: Slopes,
  element: u32,
  amplitude: Amplitude,
  position: Position,
  calibration: Phase,
  rounding: Rounding,
  lower: Amplitude,
  higher: Amplitude,
) {
  spec before =
    thinner.steer_element(beam, slopes, element, amplitude, position, calibration, rounding, lower)
  spec after =
    thinner.steer_element(beam, slopes, element, amplitude, position, calibration, rounding, higher)

  require lower <= higher

  claim if before is :on(_) { after == before }
}

// A caller that leaves out the floor has each element decided by its own amplitude.
pub proof fn no_floor_raises_nothing(
  thinner: Thinner,
  beam: u64,
  slopes: Slopes,
  element: u32,
  amplitude: Amplitude,
  position: Position,
  calibration: Phase,
  rounding: Rounding,
) {
  spec hash = hashing.published_hash(thinner.key, thinner.array_id, beam, element)
  spec ideal = steering.ideal_phase(slopes, position, calibration)

  claim thinner.setting(beam, element, amplitude)
    == rule.setting_for(hash, amplitude, thinner.phase_bits)
  claim thinner.steer_element(beam, slopes, element, amplitude, position, calibration, rounding)
    == steering.drive_for(hash, amplitude, thinner.phase_bits, ideal, rounding)
}

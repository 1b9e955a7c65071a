// That real hashes behave like random ones. Each test allows four standard deviations.
import thinning { Amplitude, Setting, Thinner }
import ./samples { eighth, half, key, pattern }

const trials = 8192

fn is_plausible(count: Int, among: Int, probability: F64) -> Bool {
  mean = F64(among) * probability
  (F64(count) - mean).abs() <= 4.0 * (mean * (1.0 - probability)).sqrt()
}

fn live_count(settings: [Setting]) -> Int { settings.count(setting => setting is :on(_)) }

test "the share of live elements follows the larger of the amplitude and the floor" {
  (amplitude, floor, share) = each(
    (0, 0, 0.0),
    (1 << 28, 0, 1.0 / 16.0),
    (1 << 31, 0, 0.5),
    (15 << 28, 0, 15.0 / 16.0),
    (1 << 32, 0, 1.0),
    (1 << 29, 1 << 31, 0.5),
    (1 << 31, 1 << 29, 0.5),
  )
  settings =
    pattern(Thinner(key, 7, 6), 42, List.filled(trials, Amplitude(amplitude)), floor: floor)
  expect is_plausible(live_count(settings), trials, share)
}

test "the share of beams that keep one element follows its amplitude" {
  thinner = Thinner(key, 7, 6)
  settings = List.filled_by(trials, beam => thinner.setting(u64(beam), 5, 1 << 30))
  expect is_plausible(live_count(settings), trials, 0.25)
}

test "live elements get every dither step evenly, even at a low amplitude" {
  settings = pattern(Thinner(key, 7, 3), 42, List.filled(trials, eighth))
  for step in 0..8 {
    expect is_plausible(
      settings.count(setting => setting == :on(u32(step))),
      live_count(settings),
      0.125,
    )
  }
}

test "another key, array or beam gives an unrelated pattern" {
  var other_key = key
  other_key[15] ^= 0x80

  amplitudes = List.filled(trials, half)
  original = pattern(Thinner(key, 7, 0), 42, amplitudes)
  (thinner, beam) = each(
    (Thinner(other_key, 7, 0), 42),
    (Thinner(key, 8, 0), 42),
    (Thinner(key, 7, 0), 43),
    (Thinner(key, 42, 0), 7),
  )
  other = pattern(thinner, u64(beam), amplitudes)

  var matches = 0
  for i, setting in original { matches += Int(setting == other[i]) }
  expect is_plausible(matches, trials, 0.5)
}

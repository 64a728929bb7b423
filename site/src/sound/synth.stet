// Every sound in the game, worked out a sample at a time.
import math { tau }
import random

pub const sample_rate = 44_100

// The Andalusian cadence, as MIDI notes from the lowest string up: Am, G, F and E.
const chords = [
  [45, 52, 57, 60, 64, 69],
  [43, 47, 50, 55, 59, 67],
  [41, 48, 53, 57, 59, 64],
  [40, 47, 52, 56, 59, 64],
]

pub type Sound =
  | heel
  | toe
  | clap
  | snap
  | strum(chord: Int, is_up: Bool)
  | unravel
  | applause(spectator: Int)

pub fn samples(sound: Sound) -> List<F32> {
  wave = match sound {
    :heel => knock([88.0, 147.0, 236.0, 410.0], 0.05, 0.5)
    :toe => knock([310.0, 540.0, 930.0, 1700.0], 0.022, 0.6)
    :clap => clap(1)
    :snap =>
      in_turn(List.filled_by(6, i => knock([1900.0 + 260.0 * F64(i)], 0.006, 0.7)), 0.016, 0.6)
    :strum(chord, false) => in_turn(chords[chord].map(note => pluck(note)), 0.005, 0.3)
    :strum(chord, true) =>
      in_turn(chords[chord][1..].reversed().map(note => pluck(note)), 0.004, 0.3)
    :unravel => in_turn([76, 74, 72, 71, 69, 68, 65, 64].map(note => pluck(note)), 0.1, 0.35)
    :applause(spectator) => clap(2 + spectator)
  }

  wave.map(level => F32(level.tanh()))
}

fn samples_in(seconds: F64) -> Int { (seconds * F64(sample_rate)).to_int_clamped(0, 1_000_000) }

// A shoe on a board is the click of its nails, and a few tones that die quickly.
fn knock(tones: [F64], ring: F64, click: F64) -> List<F64> {
  var dice = random.new(7)
  List.filled_by(samples_in(0.3), i => {
    time = F64(i) / F64(sample_rate)
    board = tones.sum(tone => (tau * tone * time).sin()) / F64(tones.size).sqrt()
    0.8 * board * (-time / ring).exp() + click * (dice.float() * 2.0 - 1.0) * (-time / 0.006).exp()
  })
}

fn clap(seed: Int) -> List<F64> {
  var dice = random.new(seed), level = 0.0
  brightness = 0.25 + 0.3 * dice.float()
  List.filled_by(samples_in(0.12), i => {
    level += (dice.float() * 2.0 - 1.0 - level) * brightness
    1.8 * level * (-F64(i) / F64(sample_rate) / 0.016).exp()
  })
}

// Karplus and Strong's string: a burst of noise goes around a loop, and is smoothed each time.
fn pluck(note: Int) -> List<F64> {
  pitch = 440.0 * (F64(note - 69) / 12.0).exp2()

  // The smoothing delays the wave by half a sample more.
  delay = F64(sample_rate) / pitch - 0.5
  (whole, part) = (delay.to_int_clamped(1, 2000), delay - delay.floor())
  var dice = random.new(note), wave = List<F64>(), level = 0.0
  for _ in 0..whole + 2 {
    level += (dice.float() * 2.0 - 1.0 - level) * 0.55
    wave.push(level)
  }

  length = samples_in(1.1)
  for i in wave.size..length {
    (near, middle, far) = (wave[i - whole], wave[i - whole - 1], wave[i - whole - 2])
    wave.push(0.498 * (near * (1.0 - part) + middle + far * part))
  }

  List.filled_by(length, i => wave[i] * (1.0 - F64(i) / F64(length)).powi(2))
}

// Mixes waves that start one after another, `gap` seconds apart.
fn in_turn(waves: [List<F64>], gap: F64, volume: F64) -> List<F64> {
  var mixed = List.filled(samples_in(gap) * waves.size + waves[0].size, 0.0)
  for turn, wave in waves {
    start = turn * samples_in(gap)
    for i, level in wave { mixed[start + i] += level * volume }
  }

  mixed
}

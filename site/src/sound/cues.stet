// Which sounds the game calls for.
import random
import ../audience
import ../rules/dance { Dance }
import ../rules/lap { Lap }
import ../rules/phrase { most_repeats }
import ../rules/show { Press, Show }
import ./synth { Sound }

pub data Cue { sound: Sound, at: Int, volume: F64 = 1.0 }

pub fn sound_of(press: Press, show: Show) -> Sound {
  if press.player == show.guitarist() {
    return :strum(show.dance.petals.size % 4, press.key == :second)
  }

  match press.key {
    :first => :heel
    :second => :toe
    :arm => :snap
  }
}

// The sounds that nobody presses a key for. After the count-in, the clapping drops to a murmur.
pub fn timed(dance: Dance) -> List<Cue> {
  match dance.phase {
    :dancing(lap) => {
      volume = if lap.is_count_in() { 1.0 } else { 0.22 }
      lap.repeat.due.map(step => Cue { sound: :clap, at: step.at, volume })
        + closing_signal(dance, lap)
    }
    :over(:caught, at) => [Cue { sound: :unravel, at: at + 400 }] + clapping(dance)
    :over(_, _) => clapping(dance)
    else => []
  }
}

// An arm that goes up by itself is heard like any other, as it reaches the top.
fn closing_signal(dance: Dance, lap: Lap) -> List<Cue> {
  if lap.round < most_repeats or dance.arm.up_at() != lap.start { return [] }
  [Cue { sound: :snap, at: lap.start + 100 }]
}

// Each clap has its own cue, so they stop as soon as they're muted or the applause is taken back.
fn clapping(dance: Dance) -> List<Cue> {
  ovation = audience.ovation(dance) else return []
  var dice = random.new(ovation.claps)
  List.filled_by(ovation.claps, i => {
    part = (F64(i) + dice.float()) / F64(ovation.claps)
    Cue {
      sound: :applause(i % audience.size),
      at: ovation.at + (F64(ovation.lasts) * part * (0.6 + 0.4 * part)).to_int_clamped(),
      volume: (0.45 + 0.45 * ovation.warmth) * (1.0 - 0.6 * part),
    }
  })
}

// Which sounds the game calls for.
import ../rules/dance { Dance }
import ../rules/session { Press }
import ../rules/show { Show }
import ./synth { Sound }

pub data Cue { sound: Sound, at: Int, volume: F64 = 1.0 }

pub fn sound_of(press: Press, show: Show) -> Sound {
  if press.player == show.guitarist() {
    return :strum(show.dance.petals.size % 4, press.key == :second)
  }

  match press.key {
    :first => :heel
    :second => :toe
    :arm => :snap
  }
}

// The sounds that nobody presses a key for. After the count-in, the clapping drops to a murmur.
pub fn timed(dance: Dance) -> List<Cue> {
  match dance.phase {
    :dancing(lap) => {
      volume = if lap.is_count_in() { 1.0 } else { 0.22 }
      lap.repeat.due.map(step => Cue { sound: :clap, at: step.at, volume })
    }
    :over(:caught, at) => [Cue { sound: :unravel, at: at + 400 }]
    :over(:held, at) => [Cue { sound: :applause, at: at + 150 }]
    else => []
  }
}

// Plays a whole dance a millisecond at a time, and notes what the players would have seen. Times
// are as in rehearsal.tests.
import ../caption { describe }
import ./phrase { Step }
import ./rehearsal { Rehearsal, laps_of, raise_arm, stamp, strum, usual }
import ./session { Session }
import ./show { Press }

pub data Script {
  phrase: List<Step> = usual,
  stamps: List<Step> = [],
  strums: List<Int> = [],
  arm: Int? = none,
}

// Both play exactly, and the arm goes up at the last repeat's first step.
pub fn exactly(repeats: Int, phrase: [Step] = usual) -> Script {
  laps = laps_of(phrase)
  stamps = laps[1..=repeats].flat_map(lap => lap.repeat.due)
  Script { phrase, stamps, strums: stamps.map(step => step.at), arm: laps[repeats].first_step_at() }
}

pub fn Script.presses(self) -> List<Press> {
  var presses = @stamps.map(stamp) + @strums.map(strum)
  if @arm is some(at) { presses.push(raise_arm(at)) }
  presses
}

pub const once_more = "The arm is up. Once more, then not a sound."

pub data Performance {
  session: Session,
  // Each figure that the meter changed to, and when.
  meter: List<Int> = [],
  meter_times: List<Int> = [],
  first_scored_at: Int? = none,
  // The times at which "Once more" came and went.
  once_more: List<Int> = [],
}

// Lola's press that's made at `late.0` is only reported at `late.1`.
pub fn perform(script: Script, late: (Int, Int)? = none) -> Performance {
  var reports = Map<Int, List<Press>>()
  for press in script.presses() {
    is_late = press.player == :lola and late?.0 == press.at
    at = if is_late and late is some((_, reported)) { reported } else { press.at }
    reports.get_or_insert(at, []).push(press)
  }

  var duet = Rehearsal(phrase: script.phrase)
  var seen = Performance { session: duet.session }
  for now in duet.session.now - duet.zero..laps_of(script.phrase)[8].end() + 4000 {
    duet.wait_until(now)
    for press in reports.get(now) else [] { duet.report(press) }
    seen.note(duet.session, now)
  }

  Performance { ..seen, session: duet.session }
}

fn Performance.note(edit self, session: Session, now: Int) {
  shown = session.show.dance.applause_shown()
  if shown != (@meter.last() else 0) {
    @meter.push(shown)
    @meter_times.push(now)
  }

  if @first_scored_at is none and session.show.score(:lola) > 0 { @first_scored_at = now }
  was_said = @once_more.size % 2 == 1
  if (describe(session).detail == once_more) != was_said { @once_more.push(now) }
}

// The caption's headline, and then Lola's score and Mateo's.
pub fn Performance.ending(self) -> (Text, Int, Int) {
  (describe(@session).headline, @session.show.score(:lola), @session.show.score(:mateo))
}

// Whether the caption ends with this sentence.
pub fn Performance.says(self, sentence: Str) -> Bool {
  describe(@session).detail.ends_with(". {sentence}")
}

// How the dance came to stop.
pub data Account {
  once_more: List<Int>,
  ending: Text,
  petals: Int,
  guitarist: Int,
  dancer: Int = 0,
}

pub fn account_of(script: Script) -> Account {
  seen = perform(script)
  (ending, dancer, guitarist) = seen.ending()
  petals = seen.session.show.dance.petals.size
  Account { once_more: seen.once_more, ending, petals, guitarist, dancer }
}

// How the tests stage a dance. Times are in milliseconds from the first repeat's first step, so the
// phrase is invented and counted in before 0.
import ./dance { Dance }
import ./lap { Lap }
import ./phrase { Phrase, Step }
import ./samples { heel, toe }
import ./session { Session }
import ./show { Player, Press }

// The phrase that most tests dance. Its first repeat runs from -376 to 1128.
pub const usual: List<Step> = [heel(0), toe(400), heel(800)]

// When its steps are due, which was worked out by hand.
const usual_repeats = [[0, 376, 752], [1480, 1832, 2184], [2864, 3192, 3520], [4152, 4456, 4760]]

// What the session's own clock reads at the first of those.
pub const zero = 3676

// Both count from 1.
pub fn due_at(repeat: Int, step: Int) -> Int { usual_repeats[repeat - 1][step - 1] }

pub fn steps_of(repeat: Int) -> List<Step> {
  List.filled_by(usual.size, i => Step { ..usual[i], at: due_at(repeat, i + 1) })
}

// The first repeat, which is often interrupted before its last step.
pub const first_steps: List<Step> = steps_of(1)[..2]
pub const last_step = due_at(1, 3)

pub fn stamp(step: Step) -> Press {
  Press { player: :lola, key: if step.foot == :heel { :first } else { :second }, at: step.at }
}

pub fn strum(at: Int) -> Press { Press { player: :mateo, key: :first, at } }

pub fn raise_arm(at: Int) -> Press { Press { player: :lola, key: :arm, at } }

pub fn together(steps: [Step]) -> List<Press> {
  steps.flat_map(step => [stamp(step), strum(step.at)])
}

// The count-in and all eight repeats of any phrase.
pub fn laps_of(steps: [Step]) -> List<Lap> {
  phrase = Phrase.of(steps) else panic("that's no phrase")
  var laps: List<Lap> = [Lap(phrase, 0, -Lap(phrase, 1, phrase.length(0)).first_step_at())]
  for round in 1..=8 { laps.push(Lap(phrase, round, laps[round - 1].end())) }
  laps
}

// A session that's played in those times. `zero` is what its own clock reads at 0.
pub data Rehearsal { session: Session, zero: Int = 0 }

// Lola has just stamped the last step of this phrase.
pub fn Rehearsal.new(phrase: [Step] = usual, house: [Player] = []) -> Rehearsal {
  var rehearsal = Rehearsal { session: Session(house, 0) }
  rehearsal.invent(phrase)
  rehearsal
}

fn Rehearsal.invent(edit self, phrase: [Step]) {
  @zero = @session.now
  @play(phrase.map(stamp))
  @zero = @session.now + 900 - laps_of(phrase)[0].start
}

// The other player invents the usual phrase, and takes over the stamps and the arm.
pub fn Rehearsal.swap_roles(edit self) {
  @session.swap_roles()
  @invent(usual)
}

// A press whose time has passed is reported late.
pub fn Rehearsal.report(edit self, press: Press) {
  player = if @session.show.dancer() == :lola { press.player } else { press.player.other() }
  @session.report(Press { ..press, player, at: @zero + press.at })
}

// Reports these in order of time.
pub fn Rehearsal.play(edit self, presses: [Press]) {
  for press in presses.sorted_by(press => press.at) { @report(press) }
}

pub fn Rehearsal.wait_until(edit self, at: Int) { @session.advance(@zero + at) }

pub fn Rehearsal.pause_at(edit self, at: Int) {
  @wait_until(at)
  @session.pause()
}

pub fn Rehearsal.dance(self) -> read Dance { @session.show.dance }

pub fn Rehearsal.lap(self) -> Lap {
  :dancing(lap) = @dance().phase else panic("nobody is dancing")
  lap
}

// Lola's, and then Mateo's.
pub fn Rehearsal.scores(self) -> (Int, Int) {
  (@session.show.score(:lola), @session.show.score(:mateo))
}

// The usual phrase, once these presses have been made.
pub fn played(presses: [Press]) -> Rehearsal {
  var rehearsal = Rehearsal()
  rehearsal.play(presses)
  rehearsal
}

// The computer has danced both parts.
pub fn house_dance(seed: Int) -> Session {
  var session = Session([:lola, :mateo], seed)
  session.advance(30_000)
  session
}

test "the usual phrase's laps fall where they were worked out to" {
  expect Rehearsal().zero == zero
  for round in 1..=usual_repeats.size { expect laps_of(usual)[round].repeat.due == steps_of(round) }
}

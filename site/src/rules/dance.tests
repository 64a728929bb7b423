import ../banter { tally }
import ./rehearsal {
  Rehearsal, due_at, first_steps, laps_of, last_step, played, raise_arm, stamp, steps_of, strum,
  together, zero,
}
import ./samples { heel, toe }
import ./script { Account, Script, account_of, exactly, perform }
import ./session { Session }
import ./show { Press }

// The dance, long after these presses were made.
fn ended(presses: [Press]) -> Dance {
  var duet = played(presses)
  duet.wait_until(12_000)
  duet.dance()
}

// One perfect repeat, with the arm raised by its last step.
fn stopped(arm_at: Int) -> Rehearsal { played([raise_arm(arm_at)] + together(steps_of(1))) }

test "a pause ends the phrase, which is counted in once and then repeated faster" {
  var duet = Rehearsal()
  duet.wait_until(-376)
  expect duet.lap().round == 1 and duet.dance().petals.is_empty()
  expect duet.lap().repeat.due == steps_of(1).map(step => Step { ..step, at: zero + step.at })
}

// The phase after both play these steps, timed from the start of the show.
fn inventing(steps: [Step]) -> Phase {
  var duet = Rehearsal { session: Session([], 0) }
  duet.play(together(steps))
  duet.dance().phase
}

test "too few steps are forgotten, and the dancer starts again" {
  expect inventing([heel(0), toe(300), toe(1200)]) == :inventing([toe(1200)])
}

test "both keys at once make one step, and a ninth step is left out" {
  heels = List.filled_by(9, i => heel(i * 200))
  expect inventing(heels + heels.map(step => toe(step.at + 20))) == :inventing(heels[..8])
}

test "a guitarist who stops with the dancer keeps the petal" {
  var duet = stopped(424)
  duet.wait_until(last_step + 201)
  expect duet.dance().phase is :silent(_, from) and from == zero + last_step + 201
  duet.report(strum(2628))
  expect duet.dance().phase == :over(:held, zero + 2628) and duet.scores().1 == 3
}

test "strums into the silence unravel the last petal, and only that one" {
  var duet = played(together(first_steps + steps_of(2)) + [stamp(heel(last_step)), raise_arm(1128)])
  duet.wait_until(2724)
  expect duet.scores() == (3, 5)
  duet.play([strum(2824), strum(3124)])
  expect duet.dance().phase == :over(:caught, zero + 2824)
  expect duet.scores() == (3 + 12, 2)
}

test "an arm raised at the last moment still gives the guitarist time to see it" {
  var duet = stopped(last_step)
  duet.report(strum(last_step + 399))
  expect not duet.dance().is_caught()
  duet.report(strum(last_step + 400))
  expect duet.dance().is_caught()
}

test "an arm raised after the last step stops the next repeat" {
  var duet = played([raise_arm(last_step + 1)])
  duet.wait_until(1324)
  expect duet.lap().round == 2
  duet.wait_until(60_000)
  expect duet.dance().petals.size == 2
}

test "an arm raised before a last stamp that leans late stops that repeat, and one after it doesn't" {
  leaning = together(first_steps + [heel(804)])
  var before = played(leaning + [raise_arm(774)]), after = played(leaning + [raise_arm(805)])
  before.wait_until(1324)
  expect before.dance().phase is :silent(_, from) and from == zero + 774 + 400
  after.wait_until(1324)
  expect after.lap().round == 2
}

test "that stamp stops the repeat only if it's at most 200 ms late" {
  (lean, petals) = each((200, 1), (201, 2))
  steps = first_steps + [heel(last_step + lean)]
  expect ended([raise_arm(last_step + each(1, 200))] + together(steps)).petals.size == petals
}

test "an arm that's up in time stops the repeat however late its last stamp, which can be met" {
  dance = ended(together(first_steps) + [raise_arm(last_step), stamp(heel(1104)), strum(1204)])
  expect dance.petals.size == 1 and dance.guitarist_points() == 3
}

test "the latest strum that could meet the last stamp isn't in the silence" {
  latest = [stamp(heel(last_step + 100)), strum(last_step + 200)]
  dance = ended([raise_arm(-276)] + together(first_steps) + latest)
  expect dance.phase is :over(:held, _) and dance.guitarist_points() == 3
}

test "a strum that meets a late last stamp locks its stitch, and unravels nothing" {
  (lag, points) = each((40, 3), (100, 3), (101, 0))
  dance = ended(together(first_steps) + [raise_arm(-276), stamp(heel(924)), strum(924 + lag)])
  expect dance.guitarist_points() == points
}

test "a strum that meets a late last stamp counts, whatever she dropped or added" {
  (arm, stamps, strums, points) = each<(Int, List<Step>, List<Int>, Int)>(
    (100, [heel(0), heel(902)], [0, due_at(1, 2), 962], 3),
    (100, [heel(0), heel(902)], [0, due_at(1, 2), 1002], 3),
    (100, [heel(0), heel(902)], [0, due_at(1, 2), 1003], 2),
    (100, [heel(0), toe(due_at(1, 2)), toe(560), heel(902)], [0, due_at(1, 2), 962], 3),
    (740, [heel(0), heel(1100)], [0, due_at(1, 2), 1150], 3),
  )

  seen = perform(Script { ..exactly(1), arm, stamps, strums })
  expect seen.ending() == ("No trap", 0, points)
  expect tally(seen.session.show, :mateo)?.words == "{points} tight  +{points}"
}

test "if both play on, a strum that's just ahead of the stamp unravels nothing" {
  var duet = stopped(424)
  (lead, outcome) = each((6, Outcome.spoiled), (100, Outcome.spoiled), (101, Outcome.caught))
  duet.play([strum(1474), stamp(heel(1474 + lead))])
  expect duet.dance().phase == :over(outcome, zero + 1474)
}

test "the dancer can't lure the guitar by stamping in her own silence" {
  var duet = stopped(424)
  duet.play(together([heel(1474)]))
  expect duet.dance().phase == :over(:spoiled, zero + 1474) and duet.scores().1 == 3
}

test "a phrase that isn't finished sets no trap" {
  dance = played(together([heel(0)]) + [raise_arm(24), strum(1474)]).dance()
  expect dance.phase is :over(:spoiled, _) and dance.guitarist_points() == 1
}

test "a phrase that's rushed through sets no trap" {
  strums = exactly(1).strums + [due_at(2, 1)]
  expect account_of(Script { ..exactly(1), stamps: [heel(0), toe(1), heel(2)], strums })
    == Account { once_more: [], ending: "No trap", petals: 1, guitarist: 3 }
}

test "a step that's 200 ms out still finishes the phrase, and one that's 201 ms out doesn't" {
  (error, ending, guitarist) = each((200, "Caught!", 0), (201, "No trap", 3))
  at = due_at(1, 2) + each(-error, error)
  stamps: List<Step> = [heel(0), toe(at), heel(last_step)]
  expect account_of(Script { stamps, strums: [0, at, last_step, due_at(2, 1)], arm: 0 })
    == Account { once_more: [], ending, petals: 1, guitarist }
}

test "a finished phrase's loops and applause still need the 100 ms" {
  (lean, dancer) = each((100, 9 + 3), (101, 0))
  expect account_of(Script { stamps: [heel(0), toe(due_at(1, 2) + lean), heel(last_step)], arm: 0 })
    == Account { once_more: [], ending: "A clean stop", petals: 1, guitarist: 0, dancer }
}

test "a dance's score has no more than a point a step from a petal" {
  mashed: List<Int> = [0, 150, 300, 450, 600, last_step]
  script = Script { stamps: mashed.map(heel), strums: mashed, arm: 0 }
  expect account_of(script).guitarist == 3
  expect account_of(Script { ..script, strums: mashed + [900] }).guitarist == 2

  dropping = Script { stamps: [heel(0), heel(120)], strums: exactly(1).strums + [120], arm: 0 }
  expect account_of(dropping).guitarist == 3
}

type Gap = Int where 100 <= it < 900
type Error = Int where -100 <= it <= 100

test "two players within the allowance sew a perfect carnation" (
  first: Gap,
  second: Gap,
  more: List<Gap>,
  lean: Error,
  lag: Error,
) {
  gaps = [first, second] + more[..min(more.size, 5)].map(gap => Int(gap))
  phrase = List.filled_by(gaps.size + 1, i => heel(gaps[..i].sum()))
  var duet = Rehearsal(phrase: phrase), quick = 0
  for lap in laps_of(phrase)[1..] {
    duet.wait_until(lap.start)
    expect (duet.dance().arm.is_up()) == (lap.round == 8)
    due = lap.repeat.due
    quick += due.count(step => due.any(other => 0 < step.at - other.at <= 300))
    duet.play(
      due.map(step => stamp(heel(step.at + lean))) + due.map(step => strum(step.at + lean + lag))
    )
  }

  duet.wait_until(60_000)
  dance = duet.dance()
  expect dance.petals.all(petal => petal.is_kept) and dance.phase is :over(:held, _)
  expect (dance.loop_points(), dance.guitarist_points()) == (0, 8 * phrase.size)
  expect dance.dancer_points() == 8 * phrase.size + quick
}

type InLastRepeat = Int where -276 <= it <= 1524
type LastStamps = List<InLastRepeat> where it.size <= 6
type InTime = Int where -376 <= it <= last_step

test "whatever she stamps in the last repeat, each stamp that's sewn can be met" (
  stamps: LastStamps,
  arm: InTime,
  lag: Error,
) {
  var sewn = List<Int>(), until = max(last_step + 201, arm + 400)
  for at in stamps.sorted() {
    if at < until { sewn.push(at) }
    if sewn.size >= 3 { until = max(until, sewn[2] + 101) }
  }

  dance =
    ended([raise_arm(arm)] + stamps.map(at => stamp(heel(at))) + sewn.map(at => strum(at + lag)))
  expect dance.petals.size == 1 and dance.phase is :over(:spoiled, _)
  expect dance.petals[0].stitches[..sewn.size].map(stitch => stitch.at - zero) == sewn
  expect dance.petals[0].count(:loose) == 0
}

test "stamping on doesn't put off the stop for longer than it takes to meet the last that's sewn" {
  var duet = played([raise_arm(-276)])
  for at in 2..2324 by 50 { duet.report(stamp(heel(at))) }
  expect duet.dance().phase == :over(:spoiled, zero + last_step + 200 + 101)
  expect duet.dance().petals[0].count(:loose) == 20
}

// A session plays a dance again after a late report, so these two make their moves on the dance.
test "a strum from before the silence isn't caught by being reported late" {
  var dance = copy stopped(424).dance()
  dance.advance(zero + 964)
  dance.play(:strum, zero + 949)
  expect not dance.is_caught()
}

test "presses score by their times, in whatever order they're reported" {
  var duet = Rehearsal(phrase: [heel(0), toe(160), heel(639)])
  duet.wait_until(-1)
  expect duet.lap().repeat.due.map(step => step.at - duet.zero) == [0, 150, 600]

  var dance = copy duet.dance()
  for step in each([heel(0), toe(150), heel(600)], [toe(150), heel(0), heel(600)]) {
    dance.play(:stamp(step.foot), duet.zero + step.at)
  }

  for at in each([0, 80, 600], [80, 0, 600], [600, 80, 0]) { dance.play(:strum, duet.zero + at) }
  dance.advance(duet.lap().end())
  expect dance.petals[0].is_kept
  expect (dance.dancer_points(), dance.guitarist_points()) == (0, 3)
}

fn house_dance(seed: Int) -> Session {
  var session = Session([:lola, :mateo], seed)
  session.advance(30_000)
  session
}

test "the house dancer keeps to her phrase, and stops after five petals or more" {
  dance = house_dance(each(0..12)).show.dance
  expect dance.petals.size >= 5 and dance.petals.all(petal => petal.is_kept)
  expect dance.phase is :over(:held | :caught, _)
}

test "the house guitarist is good, but drops stitches and is sometimes caught" {
  dances = List.filled_by(24, seed => house_dance(seed).show.dance)
  petals = dances.flat_map(dance => dance.petals)
  (tight, loose) = (petals.sum(p => p.count(:tight)), petals.sum(p => p.count(:loose)))
  expect tight / 20 < loose < tight / 3
  expect 2 <= dances.count(dance => dance.is_caught()) <= 14
}

test "the frame rate doesn't change what the house plays" {
  var session = Session([:lola, :mateo], 3)
  for now in 0..30_000 by 7 { session.advance(now) }
  expect session.show.dance.petals == house_dance(3).show.dance.petals
}

test "the house leaves a person's part alone, and a person can't play the house's" {
  var session = Session([:mateo], 0)
  session.press(Press { player: :mateo, key: :first, at: 10 })
  session.advance(5000)
  expect session.presses.is_empty()
}

fn stamp(at: Int) -> Press { Press { player: :lola, key: :first, at } }
fn arm(at: Int) -> Press { Press { player: :lola, key: :arm, at } }
fn strum(at: Int) -> Press { Press { player: :mateo, key: :first, at } }

// Two people have met on two steps of the first repeat, whose last is due at 4428.
fn before_last_step() -> Session {
  var session = Session([], 0)
  for at in [0, 400, 800, 3676, 4052] {
    session.press(stamp(at))
    session.press(strum(at))
  }

  session
}

test "an arm that's reported late still gives its warning" {
  var session = before_last_step()
  session.press(stamp(4428))
  session.advance(4500)
  (pressed, raised) = each((4100, 4400), (4400, 4400), (4401, 4401))
  session.press(arm(pressed))
  session.press(strum(4790))
  expect session.show.dance.arm_raised_at == raised and not session.show.dance.is_caught()
  expect session.show.dance.arm_pressed_at == pressed
}

test "so does one that a late report turns from coming down to going up" {
  var session = Session([], 0)
  for press in [stamp(0), stamp(400), stamp(800), arm(3200), arm(3250)] { session.press(press) }
  for at in [3676, 4052, 4428] { session.press(stamp(at)) }
  session.advance(4500)
  session.press(arm(3150))
  session.press(strum(4799))
  expect session.show.dance.arm_raised_at == 4400 and not session.show.dance.is_caught()
  session.press(strum(4800))
  expect session.show.dance.is_caught()
}

test "an arm that's lowered as the count-in ends comes down, though it's reported afterward" {
  var session = Session([], 0)
  for press in [stamp(0), stamp(400), stamp(800), arm(2876)] { session.press(press) }
  session.advance(3420)
  session.press(arm(3250))
  session.advance(5000)
  expect session.show.dance.arm_raised_at is none
  expect session.show.dance.phase is :dancing(lap) and lap.round == 2
}

test "a strum in time locks its stitch, though a frame has ended the repeat before it's reported" {
  var session = before_last_step()
  for press in [arm(4100), stamp(4520)] { session.press(press) }
  session.advance(4630)
  session.press(strum(4615))
  expect (session.show.score(:lola), session.show.score(:mateo)) == (0, 3)
}

test "a last stamp that's reported after the stop still sets the trap" {
  var session = before_last_step()
  session.press(arm(4100))
  session.advance(4630)
  for press in [stamp(4500), strum(5156)] { session.press(press) }
  expect session.show.dance.phase == :over(:caught, 5156)
}

type Seed = Int where 0 <= it < 1_000_000
type Wait = Int where 0 <= it <= 500
data Touch { wait: Wait, key: Key, has_frame: Bool }
type Touches = List<Touch> where 1 <= it.size <= 12

// Most of a session's claims are about two people, so this holds a solo dance to the same.
test "a dance against the house goes just as it would if a person made the house's presses" (
  person: Player,
  seed: Seed,
  touches: Touches,
) {
  var solo = Session([person.other()], seed), made = List<Press>()
  for at in [0, 300, 600] { made.push(Press { player: person, key: :first, at }) }
  for press in made { solo.press(press) }

  var now = 2500
  for i in 0..60 {
    touch = touches[i % touches.size]
    if touch.has_frame { solo.advance(now + touch.wait / 2) }
    now += touch.wait
    press = Press { player: person, key: touch.key, at: now }
    solo.press(press)
    made.push(press)
  }

  solo.advance(40_000)
  var duet = Session([], 0)
  both = solo.presses.filter(press => press.player != person) + made
  for press in both.sorted_by(press => press.at) { duet.press(press) }
  duet.advance(40_000)
  expect solo.show.dance.phase is :over(_, _) and solo.show.dance.phase == duet.show.dance.phase
  expect solo.show.dance.petals == duet.show.dance.petals
}

type Delay = Int where 0 <= it <= 1200
type Delays = List<Delay> where 1 <= it.size <= 12
type DanceTime = Int where 0 <= it <= 25_000
data Stray { player: Player, key: Key, at: DanceTime }
type Strays = List<Stray> where it.size <= 12

test "a dance goes by the times of its presses, however late each is reported" (
  seed: Seed,
  strays: Strays,
  delays: Delays,
) {
  var made = house_dance(seed).presses
  for stray in strays {
    // Presses in the same millisecond have no order but that of their reports.
    if made.any(press => press.at == stray.at) { continue }
    made.push(Press { player: stray.player, key: stray.key, at: stray.at })
  }

  var prompt = Session([], 0), delayed = Session([], 0), reports = List<(Int, Press)>()
  for i, press in made.sorted_by(press => press.at) {
    prompt.press(press)

    // An arm that's over 100 ms late puts off the silence, which is tested below.
    delay = delays[i % delays.size]
    reports.push((press.at + (if press.key == :arm { min(delay, 100) } else { delay }), press))
  }

  for (now, press) in reports.sorted_by(((now, _)) => now) {
    delayed.advance(now)
    delayed.press(press)
  }

  prompt.advance(90_000)
  delayed.advance(90_000)
  expect delayed.show.dance.phase == prompt.show.dance.phase
  expect delayed.show.dance.petals == prompt.show.dance.petals
}

type Nudge = Int where -400 <= it <= 400
type Landmark = count_in_ends | last_step | next_last_step | eighth_begins
data Signal { near: Landmark, nudge: Nudge, delay: Delay }
type Signals = List<Signal> where 1 <= it.size <= 4

// Lola stamps every step of the first repeat, and Mateo strums every 50 ms. Returns the dance, and
// when a report last put her arm up.
fn signaled(signals: [Signal], is_prompt: Bool) -> (Dance, Int?) {
  var reports = [0, 400, 800, 3676, 4052, 4428].map(at => (at, stamp(at)))
  for i, signal in signals {
    near = match signal.near {
      :count_in_ends => 3300
      :last_step => 4428
      :next_last_step => 5860
      :eighth_begins => 11_812
    }

    // No two are pressed in the same millisecond, nor with a stamp.
    at = (near + signal.nudge) / 8 * 8 + 2 * i + 1
    reports.push((if is_prompt { at } else { at + signal.delay }, arm(at)))
  }

  for at in 4500..6500 by 50 { reports.push((at, strum(at))) }
  var session = Session([], 0), shown_at: Int? = none
  for (now, press) in reports.sorted_by(((now, _)) => now) {
    session.advance(now)
    was_down = session.show.dance.arm_raised_at is none
    session.press(press)
    if was_down and session.show.dance.arm_raised_at is not none { shown_at = now }
  }

  session.advance(20_000)
  (session.show.dance, shown_at)
}

test "an arm chooses its repeat or comes down by when it's pressed, and always gives its warning" (
  signals: Signals,
) {
  (prompt, _) = signaled(signals, true)
  (delayed, shown_at) = signaled(signals, false)
  expect delayed.petals.size == prompt.petals.size
  expect delayed.arm_pressed_at == prompt.arm_pressed_at
  if delayed.phase is :over(:caught, at) and shown_at is some(shown) {
    expect at >= shown - 100 + 400
  }
}

test "a strum doesn't reach back to a stamp at the end of the repeat before" {
  var session = before_last_step()
  (strummed, points) = each((4803, 3), (4804, 2))
  for press in [stamp(4800), strum(strummed)] { session.press(press) }
  session.advance(5000)
  expect session.show.score(:mateo) == points
}

test "a heel and a toe in the same millisecond count in the order that they're reported" {
  var session = before_last_step()
  session.advance(each(4428, 4500))
  keys = each([Key.first, Key.second], [Key.second, Key.first])
  for key in keys { session.press(Press { player: :lola, key, at: 4428 }) }
  :dancing(lap) = session.show.dance.phase else panic("nobody is dancing")
  expect lap.repeat.stamps[2..].map(step => step.foot == :heel) == keys.map(key => key == :first)
}

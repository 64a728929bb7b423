// The page's state, and everything that changes it.
import ./clock
import ./rules/session { Session }
import ./rules/show { Key, Player, Press }
import ./sound/booking
import ./sound/speaker

const countdown_beat = 600
const countdown_length = 3 * countdown_beat

// For this long after the last dance, a tap on a button may be a strum that missed its pad.
const curtain_call = 2000

// A countdown ends at the session's time when the pause began.
pub type Screen = title | playing | paused | resuming(ends_at: Int)

pub var screen = Screen.title
pub var session = demonstration()

task keep_time {
  clock.note_frame(await Window.next_frame())
  clock.set(@session.now)
  loop {
    frame_time = await Window.next_frame()
    was_away = clock.since_frame(frame_time) > @longest_frame
    clock.note_frame(frame_time)
    if was_away { pause() }
    if was_away or @screen == :paused { clock.set(@session.now) }
    if @screen is :resuming(ends_at) and clock.now >= ends_at { @screen = :playing }
    @session.advance(clock.now)
    if @screen == :title { keep_demonstrating() } else { make_sounds() }
  }
}

// The keys go to another window once this one loses the focus.
task pause_when_left {
  loop {
    await Window.wait_for(["blur"])
    pause()
  }
}

pub live is_under_way =
  @screen is :playing | :resuming(_) and @session.show.dance.phase is not :over(_, _)

pub live has_just_ended =
  @session.show.dance.phase is :over(_, at) and @session.now - at < curtain_call

// A second's wait for a frame means that the tab was hidden or the device asleep. Once the repeats
// have begun, a much shorter one could hide the arm's whole warning.
live longest_frame = if @is_under_way and not @session.show.dance.is_warming_up() {
  250.0
} else {
  1000.0
}

pub fn pause() {
  if not @is_under_way { return }
  @session.pause()
  @screen = :paused
}

// The players get a moment to find their keys. The clock is put back by that much, so that a press
// in the countdown has a time of its own. The session waits for it to catch up.
pub fn resume(time_stamp: F64) {
  clock.set_at(time_stamp, @session.now - countdown_length)
  @screen = :resuming(@session.now)
}

// In milliseconds. The latest frame may be from before the countdown began.
live countdown_left = if @screen is :resuming(ends_at) {
  min(ends_at - clock.now, countdown_length)
} else {
  0
}

pub live beats_left = @countdown_left.ceil_div(countdown_beat)

// In the countdown's last beat, the spark has this long to run to where it stopped.
pub live run_up = if @beats_left == 1 { @countdown_left } else { 0 }

pub fn start(house: [Player]) {
  speaker.wake()
  open(:playing, Session(house, Random.below(1_000_000)))
}

pub fn leave() { open(:title, demonstration()) }

fn open(next_screen: Screen, take next_session: Session) {
  @screen = next_screen
  @session = next_session
  booking.start_over()
  clock.set(@session.now)
}

// On the title screen the house plays both parts. It's joined with a few petals already sewn.
fn demonstration() -> Session {
  var shown = Session([:lola, :mateo], Random.below(1_000_000))
  shown.advance(15_000)
  shown
}

fn keep_demonstrating() {
  if @session.show.dance.phase is :over(_, at) and @session.now - at > 4500 {
    if @session.show.is_over() { leave() } else { swap_roles() }
  }
}

// Reports a press to the session with its event's time, which doesn't depend on the frame rate.
pub fn hear_press(player: Player, key: Key, time_stamp: F64) {
  claim before clock.session_time(browser_time) { identical(browser_time, time_stamp) }
  claim before Session.report(_, made) {
    made.player == player
      and made.key == key
      and last clock.session_time returned at
      and made.at == at
  }

  if @screen is :title | :paused { return }

  // A key that wakes the device can arrive before the first frame does.
  if @is_under_way and clock.since_frame(time_stamp) > @longest_frame {
    pause()
    return
  }

  @session.report(Press { player, key, at: clock.session_time(time_stamp) })
  make_sounds()
}

pub fn swap_roles() { @session.swap_roles() }

fn make_sounds() {
  new_presses = @session.take_unsounded()
  booking.make_sounds(new_presses, @session)
}

// The page's state, and everything that changes it.
import ./rules/session { Session }
import ./rules/show { Key, Player, Press }
import ./sound/cues
import ./sound/speaker

// Timed sounds are booked this far ahead, so that they fall between frames.
const sound_lead = 60

pub const countdown_beat = 600

// For this long after the last dance, a tap on a button may be a strum that missed its pad.
const curtain_call = 2000

// `left` is how many milliseconds of the countdown remain.
pub type Screen = title | playing | paused | resuming(left: Int)

pub var screen = Screen.title
pub var session = demonstration()

// The browser's time at which the session's clock read zero, and its time at the latest frame.
var origin = 0.0
var frame_time = 0.0

// The session's time at which the latest countdown ends.
var countdown_end = 0

// How far ahead the dance's cues have been booked.
var booked_until = 0

task keep_time {
  @frame_time = await Window.next_frame()
  hold_clock()
  loop {
    last_frame = @frame_time
    @frame_time = await Window.next_frame()
    was_away = @frame_time - last_frame > @longest_frame
    if was_away { pause() }
    if was_away or @screen == :paused { hold_clock() }
    if @screen is :resuming(_) { count_down() }
    @session.advance(session_time(@frame_time))
    if @screen == :title { keep_demonstrating() } else { make_sounds() }
  }
}

// The keys go to another window once this one loses the focus.
task pause_when_left {
  loop {
    await Window.wait_for(["blur"])
    pause()
  }
}

pub live is_under_way =
  @screen is :playing | :resuming(_) and @session.show.dance.phase is not :over(_, _)

pub live has_just_ended =
  @session.show.dance.phase is :over(_, at) and @session.now - at < curtain_call

// A second's wait for a frame means that the tab was hidden or the device asleep. Once the repeats
// have begun, a much shorter one could hide the arm's whole warning.
live longest_frame = if @is_under_way and not @session.show.dance.is_warming_up() {
  250.0
} else {
  1000.0
}

pub fn pause() {
  if @is_under_way { @screen = :paused }
}

// The players get a moment to find their keys. The browser's time runs through the countdown up to
// where the session's clock stands, so that a press in it has a time of its own.
pub fn resume(time_stamp: F64) {
  @session.pause()
  @countdown_end = @session.now
  @origin = max(time_stamp, @frame_time) + F64(3 * countdown_beat - @countdown_end)
  @screen = :resuming(3 * countdown_beat)
}

fn count_down() {
  left = min(@countdown_end - session_time(@frame_time), 3 * countdown_beat)
  @screen = if left > 0 { :resuming(left) } else { :playing }
}

// In the countdown's last beat, the spark has this long to run to where it stopped.
pub live run_up = if @screen is :resuming(left) and left <= countdown_beat { left } else { 0 }

// Makes the session's clock go on from where it stands.
fn hold_clock() { @origin = @frame_time - F64(@session.now) }

fn session_time(browser_time: F64) -> Int { (browser_time - @origin).round().to_int_clamped() }

pub fn start(house: [Player]) {
  speaker.wake()
  open(:playing, Session(house, Random.below(1_000_000)))
}

pub fn leave() { open(:title, demonstration()) }

fn open(next_screen: Screen, take next_session: Session) {
  @screen = next_screen
  @session = next_session
  @booked_until = 0
  hold_clock()
}

// On the title screen the house plays both parts. It's joined with a few petals already sewn.
fn demonstration() -> Session {
  var shown = Session([:lola, :mateo], Random.below(1_000_000))
  shown.advance(15_000)
  shown
}

fn keep_demonstrating() {
  if @session.show.dance.phase is :over(_, at) and @session.now - at > 4500 {
    if @session.show.is_over() { leave() } else { swap_roles() }
  }
}

// Reports a press to the session with its event's time, which doesn't depend on the frame rate.
pub fn hear_press(player: Player, key: Key, time_stamp: F64) {
  claim before session_time(browser_time) { identical(browser_time, time_stamp) }
  claim before Session.report(_, made) {
    made.player == player and made.key == key and last session_time returned at and made.at == at
  }

  if @screen is :title | :paused { return }

  // A key that wakes the device can arrive before the first frame does.
  if @is_under_way and time_stamp - @frame_time > @longest_frame {
    @screen = :paused
    return
  }

  @session.report(Press { player, key, at: session_time(time_stamp) })
  make_sounds()
}

pub fn swap_roles() { @session.swap_roles() }

fn make_sounds() {
  for made in @session.take_unsounded() { speaker.play(cues.sound_of(made, @session.show)) }

  horizon = @session.now + sound_lead
  for cue in cues.timed(@session.show.dance) {
    // The applause that a stutter has missed would all come at once, as a bang.
    if cue.sound is :applause(_) and cue.at < @session.now - sound_lead { continue }
    if @booked_until < cue.at <= horizon {
      speaker.play(cue.sound, delay: cue.at - @session.now, volume: cue.volume)
    }
  }

  @booked_until = horizon
  if @session.show.dance.phase is :silent(_, _) { speaker.damp_strings() }
}

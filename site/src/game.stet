// The page's state, and everything that changes it.
import ./rules/session { Press, Session }
import ./rules/show { Key, Player }

pub type Screen = title | playing

pub var screen = Screen.title
pub var session = Session()

// The browser's time at which the session's clock read zero, and its time at the latest frame.
var origin = 0.0
var frame_time = 0.0

task keep_time {
  loop {
    @frame_time = await Window.next_frame()
    @session.advance(session_time(@frame_time))
  }
}

fn session_time(browser_time: F64) -> Int { (browser_time - @origin).round().to_int_clamped() }

pub fn start() {
  @session = Session()
  @origin = @frame_time
  @screen = :playing
}

// A press is judged by its event's time, which doesn't depend on the frame rate.
pub fn press(player: Player, key: Key, time_stamp: F64) {
  if @screen != :playing { return }
  @session.press(Press { player, key, at: session_time(time_stamp) })
}

pub fn swap_roles() { @session.swap_roles() }

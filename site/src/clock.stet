// Turns the browser's time into the session's. Both are in milliseconds.

// The browser's time at which the session's clock read zero, and its time at the latest frame.
var origin = 0.0
var frame_time = 0.0

// The session's time at the latest frame.
pub live now = session_time(@frame_time)

pub fn session_time(browser_time: F64) -> Int { (browser_time - @origin).round().to_int_clamped() }

pub fn note_frame(browser_time: F64) { @frame_time = browser_time }

pub fn since_frame(browser_time: F64) -> F64 { browser_time - @frame_time }

// Makes the session's time go on from this reading, as of the latest frame.
pub fn set(reading: Int) { set_at(@frame_time, reading) }

// Does the same as of an event, unless a frame has come since then.
pub fn set_at(browser_time: F64, reading: Int) {
  @origin = max(browser_time, @frame_time) - F64(reading)
}

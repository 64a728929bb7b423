// Hands the speaker each sound that the session calls for, once.
import ../rules/session { Session }
import ../rules/show { Press }
import ./cues
import ./speaker

// Timed sounds are booked this far ahead, so that they fall between frames.
const sound_lead = 60

// The session's time up to which they've been booked.
var booked_until = 0

// A new session's clock begins again at zero.
pub fn start_over() { @booked_until = 0 }

pub fn make_sounds(new_presses: [Press], session: Session) {
  for press in new_presses { speaker.play(cues.sound_of(press, session.show)) }

  horizon = session.now + sound_lead
  for cue in cues.timed(session.show.dance) {
    // The applause that a stutter has missed would all come at once, as a bang.
    if cue.sound is :applause(_) and cue.at < session.now - sound_lead { continue }
    if @booked_until < cue.at <= horizon {
      speaker.play(cue.sound, delay: cue.at - session.now, volume: cue.volume)
    }
  }

  @booked_until = horizon
  if session.show.dance.phase is :silent(_, _) { speaker.damp_strings() }
}

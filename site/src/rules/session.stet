// A show as it's being played: its clock, and the presses that the stage has to act out.
import ./show { Key, Player, Show }

pub data Press { player: Player, key: Key, at: Int }

pub type Session {
  pub readonly show: Show,
  pub readonly now: Int = 0,
  // These two are about the current dance.
  pub readonly began_at: Int = 0,
  pub readonly presses: List<Press> = [],
}

pub fn Session.new() -> Session { Session { show: Show() } }

pub fn Session.advance(edit self, now: Int) {
  @now = max(@now, now)
  @show.advance(@now)
}

pub fn Session.press(edit self, press: Press) {
  @advance(press.at)
  if @show.press(press.player, press.key, press.at) { @presses.push(press) }
}

pub fn Session.swap_roles(edit self) {
  if not @show.swap_roles() { return }
  @began_at = @now
  @presses.clear()
}

pub fn Session.has_just_pressed(self, player: Player, key: Key) -> Bool {
  last = @presses.last_where(press => press.player == player and press.key == key) else return false
  @now - last.at < 110
}

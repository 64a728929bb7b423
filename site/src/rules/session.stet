// A show as it's being played: its clock, and the presses that the stage has to act out.
import ./partner
import ./show { Key, Player, Show }

// The house partner looks at the dance at least this often, in milliseconds.
const house_glance = 20

pub data Press { player: Player, key: Key, at: Int }

pub type Session {
  pub readonly show: Show,
  pub readonly now: Int = 0,
  // The players whose parts the house partner takes, and the seed for its choices.
  pub readonly house: List<Player>,
  seed: Int,
  // These two are about the current dance.
  pub readonly began_at: Int = 0,
  pub readonly presses: List<Press> = [],
}

pub fn Session.new(house: [Player], seed: Int) -> Session { Session { show: Show(), house, seed } }

pub fn Session.advance(edit self, now: Int) {
  while @now < now {
    next = min(@now + house_glance, now)
    due = @house_plans().filter(press => @now < press.at <= next)
    for press in due.sorted_by(press => press.at) { @make(press) }
    @now = next
    @show.advance(next)
  }
}

fn Session.house_plans(self) -> List<Press> {
  seed = @seed + @show.earlier.size
  @house.flat_map(player => {
    plan = if player == @show.dancer() {
      partner.as_dancer(@show.dance, @began_at, seed)
    } else {
      partner.as_guitarist(@show.dance, seed)
    }

    plan.map(intention => Press { player, key: intention.key, at: intention.at })
  })
}

// Takes a person's press.
pub fn Session.press(edit self, press: Press) {
  @advance(press.at)
  if not @house.has(press.player) { @make(press) }
}

fn Session.make(edit self, press: Press) {
  if @show.press(press.player, press.key, press.at) { @presses.push(press) }
}

pub fn Session.swap_roles(edit self) {
  if not @show.swap_roles() { return }
  @began_at = @now
  @presses.clear()
}

pub fn Session.time_since(self, player: Player, key: Key) -> Int? {
  last = try @presses.last_where(press => press.player == player and press.key == key)
  @now - last.at
}

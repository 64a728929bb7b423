// A whole game: four dances, with the roles swapped after each.
import ./dance { Dance, Move }

pub const dances_in_a_show = 4

pub table Player | title: Str {
  lola           | "Lola"
  mateo          | "Mateo"
}

pub fn Player.other(self) -> Player {
  if self == :lola { :mateo } else { :lola }
}

pub fn dancer_of(dance: Int) -> Player {
  if dance % 2 == 0 { :lola } else { :mateo }
}

// Each player keeps the same three keys, whose meaning follows their role.
pub type Key = first | second | arm

table move_for(is_dancer: Bool, key: Key) -> Move? {
  true  | :first  => :stamp(:heel)
  true  | :second => :stamp(:toe)
  true  | :arm    => :raise_arm
  false | :arm    => none
  false | _       => :strum
}

pub type Show { pub readonly earlier: List<Dance>, pub readonly dance: Dance }
  claim @earlier.size < dances_in_a_show

pub fn Show.new() -> Show { Show { earlier: [], dance: Dance() } }

pub fn Show.dancer(self) -> Player { dancer_of(@earlier.size) }

pub fn Show.guitarist(self) -> Player { @dancer().other() }

pub fn Show.is_over(self) -> Bool {
  @dance.phase is :over(_, _) and @earlier.size == dances_in_a_show - 1
}

pub fn Show.score(self, player: Player) -> Int {
  var total = points_in(@dance, @dancer() == player)
  for number, dance in @earlier { total += points_in(dance, dancer_of(number) == player) }
  total
}

pub fn points_in(dance: Dance, is_dancer: Bool) -> Int {
  if is_dancer { dance.dancer_points() } else { dance.guitarist_points() }
}

pub fn Show.leader(self) -> Player? {
  Player.all.first_where(player => @score(player) > @score(player.other()))
}

pub fn Show.advance(edit self, now: Int) { @dance.advance(now) }

// Returns false if the key means nothing in the player's role.
pub fn Show.press(edit self, player: Player, key: Key, at: Int) -> Bool {
  // Nothing that the dancer presses can count as the guitarist's blunder.
  claim if player == @dancer() { @dance.is_caught() == old @dance.is_caught() }

  move = move_for(player == @dancer(), key) else return false
  @dance.advance(at)
  @dance.play(move, at)
  true
}

// Returns false if the dance is still going on, or was the last.
pub fn Show.swap_roles(edit self) -> Bool {
  claim result == ((old @dance.phase) is :over(_, _) and not old @is_over())
  claim if result {
    @dancer() == old @guitarist() and identical(@earlier, old @earlier + [old @dance])
  } else {
    identical(self, old self)
  }

  if @dance.phase is not :over(_, _) or @is_over() { return false }
  @earlier.push(replace(edit @dance, Dance()))
  true
}

// A whole game: four dances, with the roles swapped after each.
import ./applause { only_kept_repeats_earn }
import ./course { applause_owed, has_heard, has_waited, is_overdue, pressed_at }
import ./dance { Dance, Move }
import ./petal { keeps_to, sew }
import ./phrase { Foot }

pub const dances_in_a_show = 4

pub table Player | title: Str {
  lola           | "Lola"
  mateo          | "Mateo"
}

pub fn Player.other(self) -> Player {
  if self == :lola { :mateo } else { :lola }
}

pub fn dancer_of(dance: Int) -> Player {
  if dance % 2 == 0 { :lola } else { :mateo }
}

// Each player keeps the same three keys, whose meaning follows their role.
pub type Key = first | second | arm

// `late_by` is how far the clock had run past a press when it was reported. A doubtful press may
// yet be taken back, as pause.stet says.
pub data Press { player: Player, key: Key, at: Int, late_by: Size = 0, is_doubtful: Bool = false }

fn move_for(press: Press, is_dancer: Bool) -> Move? {
  match (is_dancer, press.key) {
    (true, :first) => :stamp(:heel)
    (true, :second) => :stamp(:toe)
    (true, :arm) => :raise_arm(press.late_by)
    (false, :arm) => none
    (false, _) => :strum
  }
}

// The key that stamps with this foot.
pub fn key_for(foot: Foot) -> Key {
  claim every press: Press {
    (move_for(press, true) == :stamp(foot)) == (press.key == result)
  }

  if foot == :heel { :first } else { :second }
}

pub type Show { pub readonly past_dances: List<Dance>, pub readonly dance: Dance }
  claim @past_dances.size < dances_in_a_show

pub fn Show.new() -> Show { Show { past_dances: [], dance: Dance() } }

pub fn Show.dancer(self) -> Player { dancer_of(@past_dances.size) }

pub fn Show.guitarist(self) -> Player { @dancer().other() }

pub fn Show.is_over(self) -> Bool {
  @dance.phase is :over(_, _) and @past_dances.size == dances_in_a_show - 1
}

pub fn Show.score(self, player: Player) -> Int {
  claim result == range_list(0, @dances().size)
    .sum(number => earned(@dances()[number], is_dancing_in(number, player)))

  var total = points_in(@dance, @dancer() == player)
  for number, dance in @past_dances {
    invariant total
      == earned(@dance, is_dancing_in(@past_dances.size, player))
        + range_list(0, number).sum(n => earned(@dances()[n], is_dancing_in(n, player)))

    total += points_in(dance, dancer_of(number) == player)
  }

  total
}

pub fn points_in(dance: Dance, is_dancer: Bool) -> Int {
  claim result == earned(dance, is_dancer)

  if is_dancer { dance.dancer_points() } else { dance.guitarist_points() }
}

spec fn Show.dances(self) -> [Dance] { @past_dances + [@dance] }

// Lola has the first and third dances, and Mateo the second and fourth.
spec fn is_dancing_in(number: Int, player: Player) -> Bool {
  (number == 0 or number == 2) == (player == :lola)
}

// A dancer has her applause, and 3 for each loop of a kept repeat. A guitarist has each petal's
// tight stitches, up to one a step, less its snags, but nothing for one that was unraveled.
spec fn earned(dance: Dance, is_dancer: Bool) -> Int {
  if is_dancer {
    return applause_owed(dance) + dance.petals.sum(petal => if petal.is_kept {
      3 * petal.stitches.count(stitch => stitch.kind == :loose)
    } else {
      0
    })
  }

  whole = dance.petals.size - (if dance.phase is :over(:caught, _) { 1 } else { 0 })
  dance.petals[..whole].sum(
    petal => max(
      min(petal.stitches.count(stitch => stitch.kind == :tight), petal.steps) - petal.snags,
      0,
    )
  )
}

// Someone who never keeps to the phrase, and strums twice for each stitch, has no score at all.
pub proof fn mashing_scores_nothing(show: Show, player: Player) {
  require every number, dance in show.dances() { has_mashed(dance, is_dancing_in(number, player)) }
  claim show.score(player) == 0

  prove every number, dance in show.dances() {
    earned(dance, is_dancing_in(number, player)) == 0
  } by {
    a_mashed_dance_earns_nothing(dance, is_dancing_in(number, player))
  }
}

spec fn has_mashed(dance: Dance, is_dancer: Bool) -> Bool {
  every repeat in dance.repeats {
    if is_dancer {
      not keeps_to(repeat.due, repeat.stamps)
    } else {
      repeat.strums.size >= 2 * sew(repeat).stitches.size
    }
  }
}

proof fn a_mashed_dance_earns_nothing(dance: Dance, is_dancer: Bool) {
  require has_mashed(dance, is_dancer)
  claim earned(dance, is_dancer) == 0

  only_kept_repeats_earn(dance.repeats)
}

pub fn Show.leader(self) -> Player? {
  spec lead = @score(:lola) - @score(:mateo)
  claim result
    == if lead > 0 { some(Player.lola) } else if lead < 0 { some(Player.mateo) } else { none }

  Player.all.first_where(player => @score(player) > @score(player.other()))
}

pub fn Show.advance(edit self, now: Int) { @dance.advance(now) }

pub fn Show.restart_dance(edit self) { @dance = Dance() }

// What a press has to do in this dance.
pub spec fn Show.meaning(self, press: Press) -> Move? {
  if not is_dancing_in(@past_dances.size, press.player) {
    return if press.key == :arm { none } else { :strum }
  }

  if press.key == :arm {
    :raise_arm(press.late_by)
  } else {
    :stamp(if press.key == :first { :heel } else { :toe })
  }
}

// The dance is brought up to the press's time, and then hears it.
pub spec fn has_taken(before: Show, after: Show, press: Press) -> Bool {
  move = before.meaning(press) else return identical(after, before)
  identical(after.past_dances, before.past_dances) and any waited: Dance {
    has_waited(before.dance, waited, press.at)
      and not is_overdue(waited, press.at)
      and has_heard(waited, after.dance, move, press.at)
  }
}

// Makes the move that a press means in its player's role. Returns false if it means none.
pub fn Show.apply(edit self, press: Press) -> Bool {
  // Nothing that the dancer presses can count as the guitarist's blunder.
  claim if press.player == @dancer() and @dance.is_caught() { old @dance.is_caught() }

  // Only the dancer's own key makes an arm that could be late.
  claim if pressed_at(@dance.arm) is some(pressed) and pressed_at(old @dance.arm) != pressed {
    press.player == @dancer() and press.key == :arm and pressed == press.at
  }

  claim result == (@meaning(press) is not none)
  claim has_taken(old self, self, press)

  move = move_for(press, press.player == @dancer()) else return false
  @dance.advance(press.at)
  @dance.play(move, press.at)
  true
}

// Returns false if the dance is still going on, or was the last.
pub fn Show.swap_roles(edit self) -> Bool {
  claim result == ((old @dance.phase) is :over(_, _) and not old @is_over())
  claim if result {
    @dancer() == old @guitarist() and identical(@past_dances, old @past_dances + [old @dance])
  } else {
    identical(self, old self)
  }

  // Applause that has been paid is neither paid again nor handed to the other player.
  claim every player: Player { @score(player) == old @score(player) }

  if @dance.phase is not :over(_, _) or @is_over() { return false }
  @past_dances.push(replace(edit @dance, Dance()))
  prove every player: Player { @score(player) == old @score(player) } by {
    a_new_dance_adds_nothing(old self, self, player)
  }

  true
}

proof fn a_new_dance_adds_nothing(before: Show, after: Show, player: Player) {
  require identical(after.past_dances, before.past_dances + [before.dance])
  require after.dance.phase is :inventing(_)
  claim after.score(player) == before.score(player)

  prove earned(after.dance, true) == 0 and earned(after.dance, false) == 0
  prove every n in 0..before.dances().size {
    earned(after.dances()[n], is_dancing_in(n, player))
      == earned(before.dances()[n], is_dancing_in(n, player))
  }
}

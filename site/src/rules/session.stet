// A show as it's being played: its clock, and the presses that the stage has to act out.
import ./course { has_heard, has_waited, is_overdue, waits_add_up }
import ./dance { Dance }
import ./partner
import ./pause { Pause }
import ./replay { comes_of, replay }
import ./show { Key, Player, Press, Show }

// The house partner looks at the dance at least this often, in milliseconds.
const house_glance = 20

// An arm's warning begins no longer than this before it's reported, since it can't have been seen
// meanwhile.
const longest_unseen_arm = 100

pub type Session {
  pub readonly show: Show,
  pub readonly now: Int = 0,
  // The players whose parts the house partner takes, and the seed for its choices.
  pub readonly house: List<Player>,
  seed: Int,
  // These two are about the current dance.
  pub readonly began_at: Int = 0,
  pub readonly presses: List<Press> = [],
  latest_pause: Pause? = none,
}
  // Neither the dance nor a press is ever ahead of the clock.
  claim if @show.dance.phase is :dancing(lap) { lap.start <= @now }
  claim every press in @presses { press.at <= @now }

pub fn Session.new(house: [Player], seed: Int) -> Session { Session { show: Show(), house, seed } }

pub fn Session.advance(edit self, now: Int) {
  claim @now == max(old @now, now)
    and @house == old @house
    and identical(@show.earlier, old @show.earlier)
  claim if now > old @now { not is_overdue(@show.dance, now) }

  // The house never presses a person's keys, and between two people a frame only lets time pass.
  claim before Show.press(_, player, _, _, _) { (old @house).has(player) }
  claim if @house.is_empty() { has_waited(old @show.dance, @show.dance, @now) }
  claim if @house.is_empty() or now <= old @now { @presses == old @presses }

  while @now < now {
    spec before = self
    next = min(@now + house_glance, now)
    due = @house_plans().filter(press => @now < press.at <= next)
    for press in due.sorted_by(press => press.at) { _ = @make(press) }
    @now = next
    @show.advance(next)
    proof waits_add_up(old @show.dance, before.show.dance, @show.dance, before.now, next)
  }
}

fn Session.house_plans(self) -> List<Press> {
  seed = @seed + @show.earlier.size
  @house.flat_map(player => {
    plan = if player == @show.dancer() {
      partner.as_dancer(@show.dance, @began_at, seed)
    } else {
      partner.as_guitarist(@show.dance, seed)
    }

    plan.map(intention => Press { player, key: intention.key, at: intention.at })
  })
}

// Marks a pause at the time that the clock has reached.
pub fn Session.pause(edit self) { @latest_pause = Pause(@now, @show, @presses) }

// Takes a person's press, unless a pause rules it out. Returns true if an earlier one, which was
// doubtful, has made way for it.
pub fn Session.hear(edit self, press: Press) -> Bool {
  spec is_ignored =
    (old @latest_pause) is some(pause) and pause.judge(press, old @presses) == :ignored

  // One that's ignored changes nothing. Any other is taken once, with its own time.
  claim if is_ignored { identical(self, old self) } else { Session.press.calls.size == 1 }
  claim before Session.press(_, made) {
    made.player == press.player and made.key == press.key and made.at == press.at
  }

  // Nothing is undone but a press that was doubtful.
  claim every made in old @presses { made.is_doubtful or @presses.has(made) }

  verdict = @latest_pause?.judge(press, @presses) else :counts
  if verdict == :ignored { return false }
  earlier = @presses.size
  @press(Press { ..press, is_doubtful: verdict == :doubtful })
  spare = @latest_pause?.find_spare(press.player, @presses, @show.dance) else return false
  @presses.remove(spare)
  replay(edit @show, @presses.sorted_by(made => made.at), @now)
  spare < earlier
}

// Takes a person's press that counts.
pub fn Session.press(edit self, press: Press) {
  claim @now == max(old @now, press.at)
    and @house == old @house
    and identical(@show.earlier, old @show.earlier)

  // It's kept with its own time. An arm's is held back until 100 ms before it was reported.
  spec move = if (old @house).has(press.player) {
    none
  } else {
    old @show.meaning(press.player, press.key)
  }

  spec held_back = if press.key == :arm { max((old @now) - 100 - press.at, 0) } else { 0 }
  claim if move is not none and (@house.is_empty() or press.at < old @now) {
    @presses == old @presses + [Press { ..press, held_back }]
  }

  // One that's ahead of the clock is heard once.
  claim if move is some(meant) and press.at >= old @now {
    any waited: Dance {
      (if @house.is_empty() { has_waited(old @show.dance, waited, @now) })
        and not is_overdue(waited, press.at)
        and has_heard(waited, @show.dance, meant, press.at, 0)
    }
  }

  // After one that's behind it, the dance is what all its presses make in order of time.
  claim if move is not none and press.at < old @now {
    comes_of(@show, @presses.sorted_by(made => made.at), @now)
  }

  // The guitarist's arm key only lets time pass.
  claim if @house.is_empty() and @show.meaning(press.player, press.key) is none {
    has_waited(old @show.dance, @show.dance, @now)
  }

  @advance(press.at)
  if @house.has(press.player) { return }
  shown_at = if press.key == :arm { max(press.at, @now - longest_unseen_arm) } else { press.at }
  if @make(Press { ..press, held_back: shown_at - press.at }) and press.at < @now {
    replay(edit @show, @presses.sorted_by(made => made.at), @now)
  }
}

// Returns false if the key means nothing in the player's role.
fn Session.make(edit self, press: Press) -> Bool {
  @now = max(@now, press.at)
  if not @show.press(press.player, press.key, press.at, held_back: press.held_back) { return false }
  @presses.push(press)
  true
}

pub fn Session.swap_roles(edit self) {
  claim @now == old @now and @house == old @house
  claim if (old @show.dance.phase) is :over(_, _) and old @show.earlier.size < 3 {
    identical(@show.earlier, old @show.earlier + [old @show.dance])
      and @show.dance.phase == :inventing([])
      and @show.dance.arm_raised_at is none
      and @presses.is_empty()
  } else {
    identical(self, old self)
  }

  if not @show.swap_roles() { return }
  @began_at = @now
  @presses.clear()
}

pub fn Session.time_since(self, player: Player, key: Key) -> Int? {
  last = try @presses.last_where(press => press.player == player and press.key == key)
  @now - last.at
}

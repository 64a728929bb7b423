// A show as it's being played: its clock, and the presses that the stage has to act out.
// A person's press comes in by `report`, and the house's by `advance`. Both end up in `record`.
import ./course { has_heard, has_waited, is_overdue, waits_add_up }
import ./dance { Dance }
import ./partner
import ./pause { Pause }
import ./replay { comes_of, replay }
import ./show { Key, Player, Press, Show }

// The house partner looks at the dance at least this often, in milliseconds.
const house_glance = 20

pub type Session {
  pub readonly show: Show,
  pub readonly now: Int = 0,
  // The players whose parts the house partner takes, and the seed for its choices.
  pub readonly house: List<Player>,
  seed: Int,
  // These three are about the current dance.
  pub readonly began_at: Int = 0,
  pub readonly presses: List<Press> = [],
  // How many of those presses, from the first, have been sounded.
  sounded: Size = 0,
  latest_pause: Pause? = none,
}
  // Neither the dance nor a press is ever ahead of the clock.
  claim if @show.dance.phase is :dancing(lap) { lap.start <= @now }
  claim every press in @presses { press.at <= @now }
  claim @sounded <= @presses.size

pub fn Session.new(house: [Player], seed: Int) -> Session { Session { show: Show(), house, seed } }

pub fn Session.advance(edit self, now: Int) {
  claim @now == max(old @now, now)
    and @house == old @house
    and identical(@show.past_dances, old @show.past_dances)
  claim if now > old @now { not is_overdue(@show.dance, now) }

  // The house never presses a person's keys, and between two people a frame only lets time pass.
  claim before Show.apply(_, press) { (old @house).has(press.player) }
  claim if @house.is_empty() { has_waited(old @show.dance, @show.dance, @now) }
  claim if @house.is_empty() or now <= old @now { @presses == old @presses }

  while @now < now {
    spec before = self
    next = min(@now + house_glance, now)
    due = @house_plans().filter(press => @now < press.at <= next)
    for press in due.sorted_by(press => press.at) { _ = @record(press) }
    @now = next
    @show.advance(next)
    proof waits_add_up(old @show.dance, before.show.dance, @show.dance, before.now, next)
  }
}

fn Session.house_plans(self) -> List<Press> {
  seed = @seed + @show.past_dances.size
  @house.flat_map(player => {
    plan = if player == @show.dancer() {
      partner.as_dancer(@show.dance, @began_at, seed)
    } else {
      partner.as_guitarist(@show.dance, seed)
    }

    plan.map(intention => Press { player, key: intention.key, at: intention.at })
  })
}

// Begins a pause at the time that the clock has reached. Later presses are judged against it.
pub fn Session.pause(edit self) { @latest_pause = Pause(@now, @show, @presses) }

// Takes a person's press, unless a pause rules it out. It may show that a doubtful one was spare.
pub fn Session.report(edit self, press: Press) {
  spec is_ignored =
    (old @latest_pause) is some(pause) and pause.judge(press, old @presses) == :ignored

  // One that's ignored changes nothing. Any other is taken once, with its own time.
  claim if is_ignored { identical(self, old self) } else { Session.admit.calls.size == 1 }
  claim before Session.admit(_, made) {
    made.player == press.player and made.key == press.key and made.at == press.at
  }

  // Nothing is undone but a press that was doubtful.
  claim every made in old @presses { made.is_doubtful or @presses.has(made) }

  verdict = @latest_pause?.judge(press, @presses) else :counts
  if verdict == :ignored { return }
  @admit(Press { ..press, late_by: max(@now - press.at, 0), is_doubtful: verdict == :doubtful })
  spare = @latest_pause?.find_spare(press.player, @presses, @show.dance) else return
  @take_back(spare)
}

// Gives a person's press its place in the dance, even if the clock has gone past its time.
fn Session.admit(edit self, press: Press) {
  proved require press.late_by == max(@now - press.at, 0)
  claim @now == max(old @now, press.at)
    and @house == old @house
    and identical(@show.past_dances, old @show.past_dances)

  // It's kept with its own time, and with how late it was reported.
  spec move = if (old @house).has(press.player) { none } else { old @show.meaning(press) }
  claim if move is not none and (@house.is_empty() or press.at < old @now) {
    @presses == old @presses + [press]
  }

  // One that's ahead of the clock is heard once.
  claim if move is some(meant) and press.at >= old @now {
    any waited: Dance {
      (if @house.is_empty() { has_waited(old @show.dance, waited, @now) })
        and not is_overdue(waited, press.at)
        and has_heard(waited, @show.dance, meant, press.at)
    }
  }

  // After one that's behind it, the dance is what all its presses make in order of time.
  claim if move is not none and press.at < old @now {
    comes_of(@show, @presses.sorted_by(made => made.at), @now)
  }

  // The guitarist's arm key only lets time pass.
  claim if @house.is_empty() and @show.meaning(press) is none {
    has_waited(old @show.dance, @show.dance, @now)
  }

  @advance(press.at)
  if @house.has(press.player) { return }
  if @record(press) and press.late_by > 0 { @replay_dance() }
}

// Plays a press on the dance as it stands, and keeps it for any replay. Returns false if the key
// means nothing in the player's role.
fn Session.record(edit self, press: Press) -> Bool {
  @now = max(@now, press.at)
  if not @show.apply(press) { return false }
  @presses.push(press)
  true
}

fn Session.take_back(edit self, position: Size) {
  @presses.remove(position)
  if position < @sounded { @sounded -= 1 }
  @replay_dance()
}

fn Session.replay_dance(edit self) {
  claim comes_of(@show, @presses.sorted_by(made => made.at), @now)

  replay(edit @show, @presses.sorted_by(made => made.at), @now)
}

// The presses that have been recorded since this was last called, and haven't been taken back.
pub fn Session.take_unsounded(edit self) -> List<Press> {
  from = replace(edit @sounded, @presses.size)
  @presses[from..]
}

pub fn Session.swap_roles(edit self) {
  claim @now == old @now and @house == old @house
  claim if (old @show.dance.phase) is :over(_, _) and old @show.past_dances.size < 3 {
    identical(@show.past_dances, old @show.past_dances + [old @show.dance])
      and @show.dance.phase == :inventing([])
      and @show.dance.arm is :down(_)
      and @presses.is_empty()
  } else {
    identical(self, old self)
  }

  if not @show.swap_roles() { return }
  @began_at = @now
  @presses.clear()
  @sounded = 0
}

pub fn Session.time_since(self, player: Player, key: Key) -> Int? {
  last = try @presses.last_where(press => press.player == player and press.key == key)
  @now - last.at
}

// How one repeat of the phrase becomes a petal, and what the petal is worth to each player.
import ./course { quick_steps_in }
import ./phrase { Step, count_quick }
import ./timing {
  allowance, can_meet_all, is_in_order, is_in_reach, is_in_time, is_sharing, pair_up, unmet,
}

// A loop is harder to come by than a tight stitch, which is worth one point.
pub const points_for_a_loop = 3

// One repeat: the steps that were due, and what each player did.
pub type Repeat {
  pub readonly due: List<Step>,
  pub readonly stamps: List<Step> = [],
  pub readonly strums: List<Int> = [],
}
  claim every j in 0..@due.size {
    every i in 0..j { @due[i].at < @due[j].at }
  }
  // The presses are in order of time, though the browser may report a key and a pad out of turn.
  claim every j in 0..@stamps.size {
    every i in 0..j { @stamps[i].at <= @stamps[j].at }
  }
  claim is_in_order(@strums)

pub fn Repeat.new(take due: List<Step>) -> Repeat {
  proved require every j in 0..due.size {
    every i in 0..j { due[i].at < due[j].at }
  }

  Repeat { due }
}

pub fn Repeat.add_stamp(edit self, stamp: Step) {
  claim is_permutation(@stamps, old @stamps + [stamp])
  claim @due == old @due and @strums == old @strums

  // Stamps in the same millisecond stay in the order that they're reported.
  claim if is_latest(stamp.at, old @stamps) { @stamps == old @stamps + [stamp] }

  @stamps.insert(@stamps.partition_point(other => other.at <= stamp.at), stamp)
}

pub spec fn is_latest(at: Int, stamps: [Step]) -> Bool {
  every stamp in stamps { stamp.at <= at }
}

pub fn Repeat.add_strum(edit self, at: Int) {
  claim is_permutation(@strums, old @strums + [at])
  claim @due == old @due and @stamps == old @stamps

  @strums.insert(@strums.partition_point(other => other <= at), at)
}

// Whether the dancer made every step with the right foot and near its time, and added none.
pub fn Repeat.is_finished(self) -> Bool {
  claim result == finishes(self)

  @stamps.map(stamp => stamp.foot) == @due.map(step => step.foot)
    and stand_in_turn(times_of(@stamps), times_of(@due))
}

// Whether she also made them all in time.
pub fn Repeat.is_kept(self) -> Bool {
  claim result == keeps_to(@due, @stamps)

  if @stamps.size != @due.size { return false }
  for i, stamp in @stamps {
    if stamp.foot != @due[i].foot or not is_in_time(stamp.at, @due[i].at) { return false }
  }

  true
}

// The same for a repeat that's still going on, whose later steps can't be held against her yet.
fn Repeat.is_kept_so_far(self, now: Int) -> Bool {
  overdue = @due.count(step => step.at + allowance < now)
  steps = min(max(@stamps.size, overdue), @due.size)
  Repeat { due: @due[..steps], stamps: @stamps }.is_kept()
}

pub spec fn keeps_to(due: [Step], stamps: [Step]) -> Bool {
  stamps.size == due.size and every i in 0..due.size {
    stamps[i].foot == due[i].foot and due[i].at - 100 <= stamps[i].at <= due[i].at + 100
  }
}

pub spec fn finishes(repeat: Repeat) -> Bool {
  is_all_there(repeat) and every i, step in repeat.due { repeat.stamps[i].foot == step.foot }
}

spec fn is_all_there(repeat: Repeat) -> Bool {
  repeat.stamps.size == repeat.due.size
    and every i in 0..repeat.due.size { -200 <= repeat.stamps[i].at - repeat.due[i].at <= 200 }
}

// A stamp stands for its nearest step, or the earlier of two, if that's due within 200 ms.
pub spec fn stands_for(stamp: Int, step: Int, due: [Step]) -> Bool {
  distance = (stamp - step).abs()
  distance <= 200 and every other in due {
    distance < (stamp - other.at).abs()
      or (distance == (stamp - other.at).abs() and step <= other.at)
  }
}

// Whether `times` has just the steps that none of these stamps stands for, once each.
spec fn are_left_out(times: [Int], due: [Step], stamps: [Step]) -> Bool {
  (every j in 0..times.size {
    every i in 0..j { times[i] < times[j] }
  })
    and (every at in times {
      any step in due { step.at == at }
    })
    and every step in due {
      times.has(step.at) == every stamp in stamps { not stands_for(stamp.at, step.at, due) }
    }
}

// A gap is a step that neither player made.
pub type Kind = tight | loose | gap
pub data Stitch { kind: Kind, at: Int }

// `steps` counts the phrase's steps, and `snags` the strums that were more than the petal had
// stitches for.
pub data Petal {
  stitches: List<Stitch>,
  steps: Size,
  quick_steps: Size,
  snags: Size,
  is_kept: Bool,
  is_finished: Bool,
}

pub fn sew(repeat: Repeat) -> Petal {
  claim result.is_kept == keeps_to(repeat.due, repeat.stamps)
  claim result.is_finished == finishes(repeat)
  claim result.steps == repeat.due.size and result.quick_steps == quick_steps_in(repeat.due)

  // Each stamp makes a stitch, and that's only tight if a strum was in time with the stamp.
  claim result.stitches.size >= repeat.stamps.size
  claim every i in 0..repeat.stamps.size {
    result.stitches[i].kind == :loose
      or (result.stitches[i].kind == :tight
        and any strum in repeat.strums { is_in_time(strum, repeat.stamps[i].at) })
  }

  // A guitarist who meets every stamp of a kept phrase is never given a loop.
  spec is_followed = repeat.strums.size == repeat.stamps.size
    and every i in 0..repeat.stamps.size { is_in_time(repeat.strums[i], repeat.stamps[i].at) }
  claim if result.is_kept and is_followed {
    every stitch in result.stitches { stitch.kind == :tight }
  }

  // Each stamp that's sewn tight has a strum of its own.
  claim any sharing: List<Int?> {
    is_sharing(sharing, repeat.stamps.map(step => step.at), repeat.strums)
      and every i, strum in sharing { (result.stitches[i].kind == :tight) == (strum is not none) }
  }

  // No way of sharing out the strums would leave fewer loops.
  claim every other: List<Int?> {
    if is_sharing(other, repeat.stamps.map(step => step.at), repeat.strums) {
      result.count(:loose) <= unmet(other)
    }
  }

  // Whatever the dancer does, a strum for each step of the phrase is never too many.
  claim if repeat.strums.size <= repeat.due.size { result.snags == 0 }
  claim result.snags == max(repeat.strums.size - result.stitches.size, 0)

  // One stamp for each step, in order and within 200 ms, drops nothing.
  claim if is_all_there(repeat) { result.stitches.size == repeat.stamps.size }

  // Otherwise a step is dropped just if no stamp stands for it.
  spec dropped = result.stitches[repeat.stamps.size..].map(stitch => stitch.at)
  claim if not is_all_there(repeat) { are_left_out(dropped, repeat.due, repeat.stamps) }

  // So stamps can't make steps vanish, and the guitarist has a stitch to aim at for each.
  claim repeat.due.size <= result.stitches.size <= repeat.due.size + repeat.stamps.size

  // After the stamps come the dropped steps. Each is a gap unless a strum was in time with it, and
  // its repeat pays the dancer nothing.
  claim every i in repeat.stamps.size..result.stitches.size {
    result.stitches[i].kind == :gap
      or (result.stitches[i].kind == :tight
        and any strum in repeat.strums { is_in_time(strum, result.stitches[i].at) })
  }

  claim if result.stitches.size > repeat.stamps.size { result.dancer_points() == 0 }

  sew_with(repeat, dropped_steps(repeat))
}

// The petal of a repeat that's still going on. While she keeps to the phrase, each stamp stands for
// its own step, even if it's nearer to the next.
pub fn sew_so_far(repeat: Repeat, now: Int) -> Petal {
  if not repeat.is_kept_so_far(now) { return sew(repeat) }
  Petal { ..sew_with(repeat, times_of(repeat.due[repeat.stamps.size..])), is_kept: true }
}

// `unstamped` has the times of the steps that no stamp stands for.
fn sew_with(repeat: Repeat, unstamped: [Int]) -> Petal {
  claim result.stitches.size == repeat.stamps.size + unstamped.size
  claim result.stitches[repeat.stamps.size..].map(stitch => stitch.at) == unstamped

  pairs = pair_up(times_of(repeat.stamps), repeat.strums)
  var stitches = List.filled_by(repeat.stamps.size, i => Stitch {
    kind: if pairs[i] is none { :loose } else { :tight },
    at: repeat.stamps[i].at,
  })

  // The guitar may carry a step that the dancer drops, so she gains nothing by standing still.
  // A strum may be in time with several stitches, and any that's tight already has to keep one.
  for at in unstamped {
    locked = stitches.filter(stitch => stitch.kind == :tight).map(stitch => stitch.at)
    is_carried = can_meet_all(locked + [at], repeat.strums)
    stitches.push(Stitch { kind: if is_carried { :tight } else { :gap }, at })
  }

  Petal {
    stitches,
    steps: repeat.due.size,
    quick_steps: count_quick(repeat.due),
    snags: max(repeat.strums.size - stitches.size, 0),
    is_kept: repeat.is_kept(),
    is_finished: repeat.is_finished(),
  }
}

fn times_of(steps: [Step]) -> List<Int> { steps.map(step => step.at) }

// When the step that's nearest to this time is due, if it's within reach.
pub fn nearest_step(at: Int, due: [Step]) -> Int? {
  proved require every j in 0..due.size {
    every i in 0..j { due[i].at < due[j].at }
  }

  claim every step in due { (result == step.at) == stands_for(at, step.at, due) }
  claim if result is some(found) {
    any step in due { step.at == found }
  }

  nearest = try due.min_by(step => (at - step.at).abs())
  if is_in_reach(at, nearest.at) { nearest.at } else { none }
}

// A stamp stands for the step that's nearest to it, unless every step has its own stamp in turn.
fn dropped_steps(repeat: Repeat) -> List<Int> {
  claim repeat.due.size - repeat.stamps.size <= result.size <= repeat.due.size
  claim if is_all_there(repeat) {
    result.is_empty()
  } else {
    are_left_out(result, repeat.due, repeat.stamps)
  }

  (due, stamps) = (times_of(repeat.due), times_of(repeat.stamps))
  if stand_in_turn(stamps, due) { return [] }

  var dropped = due
  for done, stamp in stamps {
    invariant are_left_out(dropped, repeat.due, repeat.stamps[..done])
    invariant repeat.due.size - done <= dropped.size <= repeat.due.size

    nearest = nearest_step(stamp, repeat.due) else continue
    if dropped.find(nearest) is some(i) { dropped.remove(i) }
  }

  dropped
}

fn stand_in_turn(stamps: [Int], due: [Int]) -> Bool {
  if stamps.size != due.size { return false }
  for i, stamp in stamps {
    if not is_in_reach(stamp, due[i]) { return false }
  }

  true
}

pub fn Petal.count(self, kind: Kind) -> Int { @stitches.count(stitch => stitch.kind == kind) }

pub fn Petal.guitarist_points(self) -> Int { max(min(@count(:tight), @steps) - @snags, 0) }

pub fn Petal.dancer_points(self) -> Int {
  if @is_kept { points_for_a_loop * @count(:loose) } else { 0 }
}

pub proof fn only_a_kept_phrase_pays(repeat: Repeat) {
  claim if keeps_to(repeat.due, repeat.stamps) {
    sew(repeat).dancer_points() == 3 * sew(repeat).count(:loose)
  } else {
    sew(repeat).dancer_points() == 0
  }
}

// The limit never costs the guitarist anything in a repeat that keeps to the phrase.
pub proof fn a_step_pays_at_most_a_point(repeat: Repeat) {
  spec petal = sew(repeat)
  claim 0 <= petal.guitarist_points() <= repeat.due.size
  claim if keeps_to(repeat.due, repeat.stamps) {
    petal.guitarist_points() == max(petal.count(:tight) - petal.snags, 0)
  }
}

pub proof fn mashing_earns_nothing(repeat: Repeat) {
  claim if repeat.stamps.size > repeat.due.size { sew(repeat).dancer_points() == 0 }
  claim if repeat.strums.size >= 2 * sew(repeat).stitches.size {
    sew(repeat).guitarist_points() == 0
  }
}

pub proof fn a_stamp_stands_for_one_step(due: [Step], stamp: Int) {
  claim every one in due {
    every other in due {
      if stands_for(stamp, one.at, due) and stands_for(stamp, other.at, due) { one.at == other.at }
    }
  }
}

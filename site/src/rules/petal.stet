// How one repeat of the phrase becomes a petal, and what the petal is worth to each player.
import ./phrase { Step }
import ./timing { allowance, is_in_time, pair_up }

// A loop is harder to come by than a tight stitch, which is worth one point.
pub const points_for_a_loop = 3

// One repeat: the steps that were due, and what each player did.
pub data Repeat { due: List<Step>, stamps: List<Step> = [], strums: List<Int> = [] }

// Whether the dancer made every step with the right foot and added none, whatever her timing.
pub fn Repeat.is_finished(self) -> Bool {
  @stamps.map(stamp => stamp.foot) == @due.map(step => step.foot)
}

// Whether she also made them all in time.
pub fn Repeat.is_kept(self) -> Bool {
  claim result == keeps_to(@due, @stamps)

  if @stamps.size != @due.size { return false }
  for i, stamp in @stamps {
    if stamp.foot != @due[i].foot or not is_in_time(stamp.at, @due[i].at) { return false }
  }

  true
}

// The same for a repeat that's still going on, whose later steps can't be held against her yet.
pub fn Repeat.is_kept_so_far(self, now: Int) -> Bool {
  overdue = @due.count(step => step.at + allowance < now)
  steps = min(max(@stamps.size, overdue), @due.size)
  Repeat { due: @due[..steps], stamps: @stamps }.is_kept()
}

spec fn keeps_to(due: [Step], stamps: [Step]) -> Bool {
  stamps.size == due.size and every i in 0..due.size {
    stamps[i].foot == due[i].foot and due[i].at - 100 <= stamps[i].at <= due[i].at + 100
  }
}

// A gap is a step that neither player made.
pub type Kind = tight | loose | gap
pub data Stitch { kind: Kind, at: Int }

// `snags` counts the strums that were more than the petal had stitches for.
pub data Petal { stitches: List<Stitch>, snags: Size, is_kept: Bool }

pub fn sew(repeat: Repeat) -> Petal {
  claim result.is_kept == keeps_to(repeat.due, repeat.stamps)

  // Each stamp makes a stitch, and that's only tight if a strum was in time with the stamp.
  claim result.stitches.size >= repeat.stamps.size
  claim every i in 0..repeat.stamps.size {
    result.stitches[i].kind == :loose
      or (result.stitches[i].kind == :tight
        and any strum in repeat.strums { is_in_time(strum, repeat.stamps[i].at) })
  }

  // A guitarist who meets every stamp of a kept phrase is never given a loop.
  spec is_followed = repeat.strums.size == repeat.stamps.size
    and every i in 0..repeat.stamps.size { is_in_time(repeat.strums[i], repeat.stamps[i].at) }
  claim if result.is_kept and is_followed {
    every stitch in result.stitches { stitch.kind == :tight }
  }

  // Whatever the dancer does, a strum for each step of the phrase is never too many.
  claim if repeat.strums.size <= repeat.due.size { result.snags == 0 }

  // The guitar may carry a step that the dancer drops, so she gains nothing by standing still.
  beats = repeat.stamps.map(stamp => stamp.at) + dropped_steps(repeat)
  pairs = pair_up(beats, repeat.strums)
  stitches = List.filled_by(beats.size, i => Stitch {
    kind: kind_of(i < repeat.stamps.size, pairs[i] is not none),
    at: beats[i],
  })

  Petal { stitches, snags: max(repeat.strums.size - beats.size, 0), is_kept: repeat.is_kept() }
}

table kind_of(is_stamped: Bool, is_strummed: Bool) -> Kind {
  _     | true  => :tight
  true  | false => :loose
  false | false => :gap
}

// A stamp that's only a little out of time still stands for its step.
fn dropped_steps(repeat: Repeat) -> List<Int> {
  times = repeat.due.map(step => step.at)
  times.filter(at => repeat.stamps.all(stamp => (stamp.at - at).abs() > 2 * allowance))
}

pub fn Petal.count(self, kind: Kind) -> Int { @stitches.count(stitch => stitch.kind == kind) }

pub fn Petal.guitarist_points(self) -> Int { max(@count(:tight) - @snags, 0) }

pub fn Petal.dancer_points(self) -> Int {
  if @is_kept { points_for_a_loop * @count(:loose) } else { 0 }
}

pub proof fn only_a_kept_phrase_pays(repeat: Repeat) {
  claim if keeps_to(repeat.due, repeat.stamps) {
    sew(repeat).dancer_points() == 3 * sew(repeat).count(:loose)
  } else {
    sew(repeat).dancer_points() == 0
  }
}

pub proof fn mashing_earns_nothing(repeat: Repeat) {
  claim if repeat.stamps.size > repeat.due.size { sew(repeat).dancer_points() == 0 }
  claim if repeat.strums.size >= 2 * sew(repeat).stitches.size {
    sew(repeat).guitarist_points() == 0
  }
}

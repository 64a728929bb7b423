// The dancer's arm, which signals the stop.

// A warning begins no longer than this before the press is reported, since the arm can't have been
// seen meanwhile.
const longest_unseen = 100

// `up_at` is when it went up and its warning began, which a late report puts off.
pub type Arm =
  // It can't go up before `held_until`. A late report holds back the presses after it too, since it
  // can turn one that lowered the arm into one that raises it.
  | down(held_until: Int)
  | pressed(at: Int, up_at: Int)
  | by_itself(up_at: Int)

pub fn Arm.is_up(self) -> Bool { self is not :down(_) }

pub fn Arm.up_at(self) -> Int? {
  match self {
    :down(_) => none
    :pressed(_, up_at) | :by_itself(up_at) => up_at
  }
}

// The time that chooses which repeat is the last.
pub fn Arm.called_at(self) -> Int? {
  match self {
    :down(_) => none
    :pressed(at, _) | :by_itself(at) => at
  }
}

// Its key was pressed at this time, and reported `late_by` milliseconds afterward.
pub fn Arm.press(edit self, at: Int, late_by: Size, may_lower: Bool) {
  soonest = at + max(late_by - longest_unseen, 0)
  self = match self {
    :down(held_until) => :pressed(at, max(held_until, soonest))
    :pressed(_, up_at) | :by_itself(up_at) if may_lower => :down(max(up_at, soonest))
    else => return
  }
}

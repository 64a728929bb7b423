// What the audience makes of a dance.
import ./rules/applause { at_stake }
import ./rules/dance { Dance }
import ./rules/petal { Petal }

// How many of them there are.
pub const size = 4

// Goes from 0 toward 1 as the applause grows, fastest at first, so that 3 shows as well as 240.
pub fn warmth(applause: Int) -> F64 { F64(applause) / F64(applause + 20) }

// Their interest goes from -1, slumped, toward 1, on the edge of their seats.
pub data Reaction { from: F64, to: F64, at: Int }

// They react to a repeat as its tally appears, so nothing changes as the silence begins.
pub fn reaction(dance: Dance) -> Reaction {
  petals = dance.tallied_petals()
  earlier = petals[..max(petals.size - 1, 0)]
  Reaction {
    from: interest(earlier, at_stake(earlier)),
    to: interest(petals, dance.applause_shown()),
    at: match dance.phase {
      :inventing(_) => 0
      :dancing(lap) | :silent(lap, _) => lap.start
      :over(_, at) => at
    },
  }
}

// If she has earned applause and has none, it was lost.
fn interest(petals: [Petal], applause: Int) -> F64 {
  if applause == 0 and petals.any(petal => petal.is_kept) { -1.0 } else { warmth(applause).sqrt() }
}

pub data Ovation { at: Int, lasts: Int, claps: Int, warmth: F64 }

pub fn ovation(dance: Dance) -> Ovation? {
  :over(outcome, at) = dance.phase else return none
  paid = dance.applause_paid()
  if paid == 0 { return none }
  Ovation {
    // After a catch they wait, since a stamp may yet let the guitarist off.
    at: at + (if outcome == :caught { 400 } else { 150 }),
    lasts: 1000 + (190.0 * F64(paid).sqrt()).to_int_clamped(),
    claps: 14 + paid,
    warmth: warmth(paid),
  }
}

// One of them throws a carnation for a flourish, as the clapping begins.
pub fn throws_at(dance: Dance) -> Int? {
  if dance.is_flourish_paid() { ovation(dance)?.at } else { none }
}

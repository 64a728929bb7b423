// What the audience makes of a dance.
import ./rules/dance { Dance }

// How many of them there are.
pub const size = 4

// Goes from 0 toward 1 as the applause grows, fastest at first, so that 3 shows as well as 240.
pub fn warmth(applause: Int) -> F64 { F64(applause) / F64(applause + 20) }

pub data Ovation { at: Int, lasts: Int, claps: Int, warmth: F64 }

pub fn ovation(dance: Dance) -> Ovation? {
  :over(outcome, at) = dance.phase else return none
  paid = dance.applause_paid()
  if paid == 0 { return none }
  Ovation {
    // After a catch they wait, since a stamp may yet let the guitarist off.
    at: at + (if outcome == :caught { 400 } else { 150 }),
    lasts: 1000 + (190.0 * F64(paid).sqrt()).to_int_clamped(),
    claps: 14 + paid,
    warmth: warmth(paid),
  }
}

// What it means to be in time. The dancer and the guitarist are both judged by `is_in_time`.

// How many milliseconds early or late anyone may be.
pub const allowance = 100

pub fn is_in_time(at: Int, due: Int) -> Bool {
  claim result == (due - 100 <= at <= due + 100)

  (at - due).abs() <= allowance
}

// A stamp that's only this far out of time can still stand for its step.
pub const reach = 2 * allowance

pub fn is_in_reach(stamp: Int, due: Int) -> Bool { (stamp - due).abs() <= reach }

pub spec fn is_in_order(times: [Int]) -> Bool {
  every j in 0..times.size {
    every i in 0..j { times[i] <= times[j] }
  }
}

// Says for each beat which of the strums meets it, if any does.
pub fn pair_up(beats: [Int], strums: [Int]) -> List<Int?> {
  claim result.size == beats.size

  // A strum only meets a beat that it's in time with.
  claim every i in 0..beats.size {
    if result[i] is some(s) { 0 <= s < strums.size and is_in_time(strums[s], beats[i]) }
  }

  // One strum never counts twice.
  claim every j in 0..beats.size {
    every i in 0..j { result[i] is none or result[i] != result[j] }
  }

  // A beat is never left unmet while a strum that's in time with it goes spare.
  claim every i in 0..beats.size {
    every s in 0..strums.size {
      if result[i] is none and is_in_time(strums[s], beats[i]) { result.has(some(s)) }
    }
  }

  // Someone who strums each beat in time meets them all, however close together they are.
  claim if follows(beats, strums) {
    every i in 0..beats.size { result[i] == some(i) }
  }

  // No other way of sharing out the strums would meet more beats.
  claim is_sharing(result, beats, strums)
  claim if is_in_order(beats) and is_in_order(strums) {
    every other: List<Int?> {
      if is_sharing(other, beats, strums) { unmet(result) <= unmet(other) }
    }
  }

  var pairs = List<Int?>()
  for beat in beats {
    invariant takes_first_spares(pairs, beats, strums)

    pairs.push(first_spare(strums, beat, pairs))
  }

  prove is_sharing(pairs, beats, strums)
  prove every other: List<Int?> {
    if is_in_order(beats) and is_in_order(strums) and is_sharing(other, beats, strums) {
      unmet(pairs) <= unmet(other)
    }
  } by {
    no_sharing_is_better(beats, strums, pairs, other, 0)
  }

  pairs
}

spec fn follows(beats: [Int], strums: [Int]) -> Bool {
  strums.size == beats.size and every i in 0..beats.size { is_in_time(strums[i], beats[i]) }
}

fn first_spare(strums: [Int], beat: Int, used: [Int?]) -> Int? {
  for s, strum in strums {
    if is_in_time(strum, beat) and not used.has(some(s)) { return s }
  }

  none
}

// Whether the strums can be shared out so that every beat has its own. If they can, pairing them
// up in order of time does it, since each beat then takes the strum that later ones need least.
pub fn can_meet_all(beats: [Int], strums: [Int]) -> Bool {
  pair_up(beats.sorted(), strums.sorted()).all(pair => pair is not none)
}

// Any way of giving beats a strum each, so that each is in time and none is given twice.
pub spec fn is_sharing(pairs: [Int?], beats: [Int], strums: [Int]) -> Bool {
  pairs.size == beats.size and every i in 0..beats.size {
    if pairs[i] is some(s) {
      0 <= s < strums.size
        and -100 <= strums[s] - beats[i] <= 100
        and every j in 0..beats.size { j == i or pairs[j] != pairs[i] }
    }
  }
}

pub spec fn unmet(pairs: [Int?]) -> Int { pairs.count(pair => pair is none) }

// Each beat in turn has the first strum that's in time with it and still spare.
spec fn takes_first_spares(pairs: [Int?], beats: [Int], strums: [Int]) -> Bool {
  pairs.size <= beats.size and every i in 0..pairs.size {
    every s in 0..strums.size {
      if -100 <= strums[s] - beats[i] <= 100 and not pairs[..i].has(some(s)) {
        pairs[i] is some(taken) and taken <= s
      }
    }
  }
}

// Turns the other sharing into ours, a beat at a time, and never leaves it with more unmet. If it
// gave our strum to a later beat, those two beats can trade.
proof fn no_sharing_is_better(beats: [Int], strums: [Int], ours: [Int?], other: [Int?], done: Int) {
  require is_in_order(beats) and is_in_order(strums)
  require is_sharing(ours, beats, strums) and takes_first_spares(ours, beats, strums)
  require is_sharing(other, beats, strums)
  require 0 <= done <= beats.size and every i in 0..done { other[i] == ours[i] }
  claim unmet(ours) <= unmet(other)
  decreases beats.size - done

  if done < beats.size {
    given = other.with_item_at(done, ours[done])
    if ours[done] is not none and other.find(ours[done]) is some(rival) {
      traded = given.with_item_at(rival, other[done])

      // A trade meets just as many beats.
      prove unmet(traded) == unmet(other)
      no_sharing_is_better(beats, strums, ours, traded, done + 1)
    } else {
      prove unmet(given) <= unmet(other)
      no_sharing_is_better(beats, strums, ours, given, done + 1)
    }
  }
}

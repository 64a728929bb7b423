// What it means to be in time. The dancer and the guitarist are both judged by `is_in_time`.

// How many milliseconds early or late anyone may be.
pub const allowance = 100

pub fn is_in_time(at: Int, due: Int) -> Bool {
  claim result == (due - 100 <= at <= due + 100)

  (at - due).abs() <= allowance
}

pub spec fn is_in_order(times: [Int]) -> Bool {
  every j in 0..times.size {
    every i in 0..j { times[i] <= times[j] }
  }
}

// Says for each beat which of the strums meets it, if any does.
pub fn pair_up(beats: [Int], strums: [Int]) -> List<Int?> {
  claim result.size == beats.size

  // A strum only meets a beat that it's in time with.
  claim every i in 0..beats.size {
    if result[i] is some(s) { 0 <= s < strums.size and is_in_time(strums[s], beats[i]) }
  }

  // One strum never counts twice.
  claim every j in 0..beats.size {
    every i in 0..j { result[i] is none or result[i] != result[j] }
  }

  // A beat is never left unmet while a strum that's in time with it goes spare.
  claim every i in 0..beats.size {
    every s in 0..strums.size {
      if result[i] is none and is_in_time(strums[s], beats[i]) { result.has(some(s)) }
    }
  }

  // Someone who strums each beat in time meets them all, however close together they are.
  claim if follows(beats, strums) {
    every i in 0..beats.size { result[i] == some(i) }
  }

  var pairs = List<Int?>()
  for beat in beats { pairs.push(first_spare(strums, beat, pairs)) }
  pairs
}

spec fn follows(beats: [Int], strums: [Int]) -> Bool {
  strums.size == beats.size and every i in 0..beats.size { is_in_time(strums[i], beats[i]) }
}

fn first_spare(strums: [Int], beat: Int, used: [Int?]) -> Int? {
  for s, strum in strums {
    if is_in_time(strum, beat) and not used.has(some(s)) { return s }
  }

  none
}

// Whether the strums can be shared out so that every beat has its own. If they can, pairing them
// up in order of time does it, since each beat then takes the strum that later ones need least.
pub fn can_meet_all(beats: [Int], strums: [Int]) -> Bool {
  pair_up(beats.sorted(), strums.sorted()).all(pair => pair is not none)
}

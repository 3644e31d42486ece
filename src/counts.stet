// Counts of examined and faulty pieces.

// There's no Count of no pieces. What wasn't checked is none, so it can't pass for faultless.
pub data Count { examined: Int, faulty: Int } where examined >= 1 and 0 <= faulty <= examined

pub fn Count.plus(self, other: Count?) -> Count {
  more = other else return self
  Count { examined: @examined + more.examined, faulty: @faulty + more.faulty }
}

// The places that a survey has been, and the fewest requests that it took to reach each.
//
// Most of a snapshot is the same as in many others. So each different fact gets a number, as does
// each group of those numbers, and so on up, and a place is stored as one last group. No two
// snapshots can be mistaken for each other, as they could if only a hash were kept.

import ./machine { Fact }

const group_size = 16

type Group = [u32; group_size]

// The count says how many levels of groups lie below, and where their padding starts.
type Place { fact_count: Size, top: Group }

pub type Visits {
  facts: Set<Fact> = Set(),
  groups: Set<Group> = Set(),
  fewest_requests: Map<Place, Size> = Map(),
}

pub fn Visits.new() -> Visits { Visits {} }

// Returns false if the snapshot has been recorded before, with no more requests.
pub fn Visits.record(edit self, snapshot: [Fact], request_count: Size) -> Bool {
  edit fewest = @fewest_requests.get_or_insert(@place_of(snapshot), request_count + 1)
  if fewest <= request_count { return false }
  fewest = request_count
  true
}

fn Visits.place_of(edit self, snapshot: [Fact]) -> Place {
  var numbers = snapshot.map(fact => number_in(edit @facts, fact))
  while numbers.size > group_size {
    decreases numbers.size

    numbers = numbers.chunks(group_size).map(chunk => number_in(edit @groups, padded(chunk)))
  }

  Place { fact_count: snapshot.size, top: padded(numbers) }
}

fn number_in<T: Key + Plain>(edit known: Set<T>, item: T) -> u32 {
  if known.position(item) is some(position) { return u32(position) }
  known.add(item)
  u32(known.size - 1)
}

fn padded(numbers: [u32]) -> Group {
  var group: Group = [0; group_size]
  for at, number in numbers { group[at] = number }
  group
}

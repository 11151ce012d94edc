test "a snapshot is new until it's recorded, and again with fewer requests" {
  var visits = Visits()
  snapshot: List<Fact> = [:available(1), :owner(none)]
  expect [3, 3, 4, 2, 2, 0, 0].map(requests => visits.record(snapshot, requests))
    == [true, false, false, true, false, true, false]
}

// These sizes take one, two and three levels of groups. A fact of 0 has the number that pads them.
test "snapshots that differ in their size or in any one fact are told apart" {
  var visits = Visits()
  for is_new in [true, false] {
    for size in [0, 1, 2, 15, 16, 17, 32, 33, 255, 256, 257, 300] {
      zeros = List.filled(size, Fact.available(0))
      expect visits.record(zeros, 0) == is_new
      for at in 0..size {
        var snapshot = copy zeros
        snapshot[at] = :available(1)
        expect visits.record(snapshot, 0) == is_new
      }
    }
  }
}

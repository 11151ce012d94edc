import random

// Each thread's plain list has its values, oldest first.
test "a thread keeps one entry for each value that it has, in the order that they were set" {
  for seed in 0..500 {
    var rng = random.new(seed), locals = Locals(2), lists = List.filled(2, List<(Local, Int)>())
    for value in 0..100 {
      (thread, local) = (Thread(rng.below(2)), Local(rng.below(5)))
      edit plain = lists[Int(thread)]
      place = plain.find_where(pair => pair.0 == local)
      expect locals.get(thread, local) == place.map(at => plain[at].1)
      match rng.below(8) {
        0 => expect locals.remove_newest(thread) == plain.pop()
        1..=3 => {
          expect locals.remove(thread, local) == place.map(at => plain[at].1)
          plain.retain(pair => pair.0 != local)
        }
        else => {
          locals.set(thread, local, value)
          if place is some(at) { plain[at] = (local, value) } else { plain.push((local, value)) }
        }
      }

      expect locals.count_for(thread) == plain.size
    }
  }
}

type Member = u32 where it < 5
type Queue = Int where 0 <= it < 3
type Change = move(Member, Queue) | remove(Member)

fn drained(take queues: Queues, queue: Int) -> List<u32> {
  var members = List<u32>()
  while queues.first(queue) is some(member) {
    members.push(member)
    queues.remove(member)
  }

  members
}

test "the others keep their order when one member leaves" {
  leaver: u32 = each(0, 1, 2)
  arrivals: List<u32> = [2, 0, 1]
  var queues = Queues(3, 1)
  for member in arrivals { queues.move_to_back(member, 0) }
  queues.remove(leaver)
  expect drained(queues, 0) == arrivals.filter(member => member != leaver)
}

test "queues agree with plain lists" (changes: List<Change>) {
  var queues = Queues(5, 3), lists = List.filled(3, List<u32>())
  for change in changes {
    match change {
      :move(member, queue) => {
        queues.move_to_back(member, queue)
        for edit list in lists { list.retain(other => other != member) }
        lists[queue].push(member)
      }
      :remove(member) => {
        queues.remove(member)
        for edit list in lists { list.retain(other => other != member) }
      }
    }

    for queue, list in lists { expect drained(queues, queue) == list }
  }
}

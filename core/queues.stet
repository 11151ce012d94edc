// Every queue of a machine, as rings of links in one list. A thread is in at most one queue, so it
// needs just one link, and can leave its queue without a search.

type Link { next: u32, previous: u32 }

// Members and queues are both numbered from 0. The members' links come first, and then a head for
// each queue. An empty queue's head, like a member of no queue, links to itself.
pub type Queues { links: List<Link>, pub readonly member_count: Size }

pub fn Queues.new(member_count: Size, queue_count: Size) -> Queues {
  require member_count + queue_count <= 1 << 32

  links = List.filled_by(member_count + queue_count, node => link_to_itself(u32(node)))
  Queues { links, member_count }
}

fn link_to_itself(node: u32) -> Link { Link { next: node, previous: node } }

// Returns the member that has been in the queue longest.
pub fn Queues.first(self, queue: Int) -> u32? {
  node = @links[@member_count + queue].next
  if node < @member_count { node } else { none }
}

// Takes a member out of whichever queue it's in, if any.
pub fn Queues.remove(edit self, member: u32) {
  Link { next, previous } = @links[member]
  @links[previous].next = next
  @links[next].previous = previous
  @links[member] = link_to_itself(member)
}

// Puts a member at the back of a queue, taking it out of the one that it was in.
pub fn Queues.move_to_back(edit self, member: u32, queue: Int) {
  @remove(member)
  head = u32(@member_count + queue)
  last = @links[head].previous
  @links[member] = Link { next: head, previous: last }
  @links[last].next = member
  @links[head].previous = member
}

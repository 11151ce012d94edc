// Every queue of a machine, as rings of links in one list. A thread is in at most one queue, so it
// needs just one link, and can leave its queue without a search.

type Link { next: u32, previous: u32 }

// Only proofs keep these. A ring is named by its head, and tickets count arrivals from 1.
spec data Places { rings: List<Int>, tickets: List<Int>, last_ticket: Int }

// Members and queues are both numbered from 0. The members' links come first, and then a head for
// each queue. An empty queue's head, like a member of no queue, links to itself.
pub type Queues { links: List<Link>, pub readonly member_count: Size, places: ProofOnly<Places> }
  claim @member_count <= @links.size <= 1 << 32
  claim @places.rings.size == @links.size and @places.tickets.size == @links.size
  claim @places.last_ticket >= 0
  claim every node in 0..@links.size { is_placed(@places, node, @member_count) }
  claim every node in 0..@links.size {
    @links[node].next < @links.size and @links[node].previous < @links.size
  }
  claim every node in 0..@links.size {
    every other in 0..@links.size { are_in_order(@links, @places, node, other) }
  }

pub fn Queues.new(member_count: Size, queue_count: Size) -> Queues {
  require member_count + queue_count <= 1 << 32
  claim result.member_count == member_count
  claim every member in 0..member_count { result.queue_of(member) < 0 }

  node_count = member_count + queue_count
  Queues {
    links: List.filled_by(node_count, node => link_to_itself(u32(node))),
    member_count,
    places: proof_only(
      Places {
        rings: range_list(0, node_count),
        tickets: range_list(0, node_count).map(_ => 0),
        last_ticket: 0,
      }
    ),
  }
}

fn link_to_itself(node: u32) -> Link { Link { next: node, previous: node } }

// Returns the member that has been in the queue longest.
pub fn Queues.first(self, queue: Size) -> u32? {
  claim if result is some(first) { first < @member_count and @queue_of(first) == queue }
  claim every member in 0..@member_count {
    if @queue_of(member) == queue {
      result is some(first) and (first == member or @ticket(first) < @ticket(member))
    }
  }

  node = @links[@member_count + queue].next
  if node < @member_count { node } else { none }
}

// Returns the next member of the same queue, or none if this is the last or is in no queue.
pub fn Queues.behind(self, member: u32) -> u32? {
  node = @links[member].next
  if node < @member_count and node != member { node } else { none }
}

// Takes a member out of whichever queue it's in, if any.
pub fn Queues.remove(edit self, member: u32) {
  require member < @member_count
  claim @queue_of(member) < 0 and @keeps_others(old self, member)
  claim @last_ticket() == (old self).last_ticket()

  Link { next, previous } = @links[member]
  @links[previous].next = next
  @links[next].previous = previous
  @links[member] = link_to_itself(member)
  @places = proof_only(@places.with_member(member, member, 0))
}

// Puts a member at the back of a queue, taking it out of the one that it was in.
pub fn Queues.move_to_back(edit self, member: u32, queue: Size) {
  require member < @member_count
  claim @queue_of(member) == queue and @keeps_others(old self, member)
  claim every other in 0..@member_count { other == member or @ticket(other) < @ticket(member) }
  claim @ticket(member) == @last_ticket() and @last_ticket() > (old self).last_ticket()

  @remove(member)
  head = u32(@member_count + queue)
  last = @links[head].previous
  @links[member] = Link { next: head, previous: last }
  @links[last].next = member
  @links[head].previous = member
  @places = proof_only(@places.with_member(member, head, @places.last_ticket + 1))
}

// The claims above are written in terms of these definitions.

// The number of a member's queue, which is negative if it's in none.
pub spec fn Queues.queue_of(self, member: Int) -> Int {
  (@places.rings.get(member) else -1) - @member_count
}

pub spec fn Queues.ticket(self, member: Int) -> Int { @places.tickets.get(member) else 0 }

pub spec fn Queues.last_ticket(self) -> Int { @places.last_ticket }

spec fn Queues.keeps_others(self, before: Queues, member: Int) -> Bool {
  @member_count == before.member_count and every other in 0..@member_count {
    other == member
      or (@queue_of(other) == before.queue_of(other) and @ticket(other) == before.ticket(other))
  }
}

// A node either heads its own ring, or is a member with a ticket for a queue's ring.
spec fn is_placed(places: Places, node: Int, member_count: Int) -> Bool {
  ring = places.rings[node]
  ticket = places.tickets[node]
  if ring == node {
    ticket == 0
  } else {
    node < member_count <= ring and 0 < ticket <= places.last_ticket
  }
}

// Links go both ways, stay in one ring, and pass through its tickets in order without skipping any.
spec fn are_in_order(links: [Link], places: Places, node: Int, other: Int) -> Bool {
  Places { rings, tickets, .. } = places
  next = links[node].next
  if other == next {
    links[other].previous == node
      and rings[other] == rings[node]
      and (tickets[other] == 0 or tickets[node] < tickets[other])
  } else {
    links[other].previous != node
      and if rings[other] == rings[node] and tickets[node] < tickets[other] {
        0 < tickets[next] < tickets[other]
      }
  }
}

spec fn Places.with_member(self, member: Int, ring: Int, ticket: Int) -> Places {
  Places {
    rings: @rings.with_item_at(member, ring),
    tickets: @tickets.with_item_at(member, ticket),
    last_ticket: max(@last_ticket, ticket),
  }
}

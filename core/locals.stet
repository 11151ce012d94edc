// Every thread's thread-local values.

import ./script { Local, Thread }

pub type Locals {
  values: Map<(Thread, Local), Int> = Map(),
  // Each thread's locals, in the order that they went from empty to set. Clearing a value leaves
  // its entry here, to be skipped later.
  order: SideTable<Thread, List<Local>>,
}

pub fn Locals.new(thread_count: Size) -> Locals {
  Locals { order: SideTable.with_size(thread_count, List<Local>()) }
}

pub fn Locals.get(self, thread: Thread, local: Local) -> Int? { @values.get((thread, local)) }

pub fn Locals.set(edit self, thread: Thread, local: Local, value: Int) {
  if not @values.has((thread, local)) { @order[thread].push(local) }
  @values[(thread, local)] = value
}

pub fn Locals.remove(edit self, thread: Thread, local: Local) -> Int? {
  @values.swap_remove((thread, local))
}

// Removes and returns the newest value that a thread still has.
pub fn Locals.remove_newest(edit self, thread: Thread) -> (Local, Int)? {
  claim @count() == (old self).count() - Int(result is not none)

  while @order[thread].pop() is some(local) {
    decreases @order[thread].size

    if @remove(thread, local) is some(value) { return (local, value) }
  }

  none
}

// Returns how many entries a thread's unwinding has yet to go through, including cleared ones.
pub fn Locals.entry_count(self, thread: Thread) -> Size { @order[thread].size }

// How many values are set, in all threads together.
pub spec fn Locals.count(self) -> Int { @values.size }

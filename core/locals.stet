// Every thread's thread-local values.

import ./script { Local, Thread }

// A thread's values are linked in the order that they went from empty to set, so that any of them
// can be cleared without a search, and leave nothing behind for a fork to copy.
pub type Locals {
  values: Map<(Thread, Local), Entry> = Map(),
  chains: SideTable<Thread, Chain>,
  // The most values that the map has had since it last shrank.
  peak_count: Size = 0,
}

type Entry { value: Int, older: Local?, newer: Local? = none }
type Chain { newest: Local? = none, size: Size = 0 }

pub fn Locals.new(thread_count: Size) -> Locals {
  Locals { chains: SideTable.with_size(thread_count, Chain {}) }
}

pub fn Locals.get(self, thread: Thread, local: Local) -> Int? {
  @values.get((thread, local))?.value
}

pub fn Locals.set(edit self, thread: Thread, local: Local, value: Int) {
  if edit @values.get((thread, local)) is some(entry) {
    entry.value = value
    return
  }

  older = replace(edit @chains[thread].newest, local)
  if older is some(neighbor) { @values[(thread, neighbor)].newer = local }
  @values[(thread, local)] = Entry { value, older }
  @chains[thread].size += 1
  @peak_count = max(@peak_count, @values.size)
}

pub fn Locals.remove(edit self, thread: Thread, local: Local) -> Int? {
  Entry { value, older, newer } = try @values.swap_remove((thread, local))
  if older is some(neighbor) { @values[(thread, neighbor)].newer = newer }
  if newer is some(neighbor) {
    @values[(thread, neighbor)].older = older
  } else {
    @chains[thread].newest = older
  }

  @chains[thread].size -= 1

  // A fork copies the map's spare room too.
  if @values.size < @peak_count / 4 {
    @values.shrink_to_fit()
    @peak_count = @values.size
  }

  value
}

// Removes and returns the newest value that a thread still has.
pub fn Locals.remove_newest(edit self, thread: Thread) -> (Local, Int)? {
  claim @total_count() == (old self).total_count() - Int(result is not none)

  local = try @chains[thread].newest
  (local, @remove(thread, local) else panic("a thread's newest local has a value"))
}

// Returns how many values a thread has.
pub fn Locals.count_for(self, thread: Thread) -> Size { @chains[thread].size }

// How many values are set, in all threads together.
pub spec fn Locals.total_count(self) -> Int { @values.size }

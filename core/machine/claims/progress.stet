// Why every run ends.
//
// A turn in which a thread acts uses up some of the work that's left. One in which it resumes
// leaves that alone, and uses up a wakeup. It can't cause another, even if it waits again.

part of machine

spec fn Machine.is_nearer_the_end(self, before: Machine) -> Bool {
  @work_left() < before.work_left()
    or (@work_left() == before.work_left() and @wakeups_left() < before.wakeups_left())
}

spec fn Machine.work_left(self) -> Int {
  claim result >= 0

  @locals.total_count() + range_list(0, @board.statuses.size).sum(index => @work_left_for(index))
}

// A step counts twice, since it may register a cleanup or set a local.
spec fn Machine.work_left_for(self, index: Int) -> Int {
  claim result >= 0

  if not (0 <= index < @script.threads.size) { return 0 }
  thread = Thread(index)
  if @status_of(thread) is :finished { return 0 }
  lifecycle = @lifecycle_of(thread)
  steps_left = max(@script.threads[index].steps.size - lifecycle.steps_begun, 0)
  2 * steps_left + lifecycle.cleanups.size + 1
}

spec fn Machine.wakeups_left(self) -> Int {
  @board.statuses.count(
    status => status is :relocking(_, _) | :woken(_, _) | :granted(_) | :joined(_) | :interrupted
  )
}

// Only `set_local` adds a thread-local value, and each one that's destroyed is gone.
spec fn Machine.counts_locals(self, before: Machine, action: Action) -> Bool {
  @locals.total_count()
    <= before.locals.total_count()
      + Int(action is :step(:set_local(_, _)))
      - Int(action is :destroy(_, _))
}

proof fn turn_makes_progress(before: Machine, after: Machine, event: Event) {
  require after.took_turn(before, event)
  claim after.is_nearer_the_end(before)

  // Only the thread that took the turn has less to do.
  indexes = range_list(0, before.board.statuses.size)
  sum_differs_at(
    indexes,
    Int(event.thread),
    index => before.work_left_for(index),
    index => after.work_left_for(index),
  )
}

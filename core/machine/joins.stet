// Joins. Any number of threads may join one, so a joiner that's canceled takes nothing from others.

part of machine

fn Machine.join(edit self, thread: Thread, target: Thread) -> Effect {
  proved require @status_of(thread) is :running

  if target == thread { return :refused(:joins_itself) }
  if @lifecycles[thread].act_on_request() { return :canceled }
  if @status(target) is :finished { return @joined(target) }
  @board.move(thread, :joining(target))
  :slept
}

fn Machine.joined(self, target: Thread) -> Effect {
  :joined(@outcome(target) else panic("a finished thread has an outcome"))
}

fn Machine.wake_joiners(edit self, target: Thread) {
  claim every thread: Thread {
    if (old self).status_of(thread) == :joining(target) {
      @status_of(thread) == :joined(target)
    } else {
      @status_of(thread) == (old self).status_of(thread)
        and @board.ticket(thread) == (old @board).ticket(thread)
    }
  }

  claim @board.last_ticket() >= (old @board).last_ticket()
  claim @has_same_units(old self)

  while @board.first(:join(target)) is some(joiner) {
    decreases @board.statuses.count(status => status == :joining(target))

    @board.move(joiner, :joined(target))
  }
}

// Joins. Any number of threads may join one, so a joiner that's canceled takes nothing from others.

part of machine

fn Machine.join(edit self, thread: Thread, target: Thread) -> Effect {
  if target == thread { return :refused(:joins_itself) }
  if @lifecycles[thread].act_on_request() { return :canceled }
  if @status(target) is :finished { return @joined(target) }
  @board.move(thread, :joining(target))
  :slept
}

fn Machine.joined(self, target: Thread) -> Effect {
  :joined(@outcome(target) else panic("a finished thread has an outcome"))
}

fn Machine.wake_joiners(edit self, target: Thread) {
  while @board.first(:join(target)) is some(joiner) { @board.move(joiner, :joined(target)) }
}

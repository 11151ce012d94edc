// Fails unless a thread that sets and clears a local 120,000 times is surveyed and rehearsed as
// clean, each within 10 seconds.

import orderly { Rehearsal, Script, Step, Survey }

fn is_clean_in_time(label: Str, check: fn() -> Bool) -> Bool {
  start = Clock.monotonic()
  is_clean = check()
  elapsed = Clock.monotonic() - start
  Console.print("{label}: {elapsed}")
  is_clean and elapsed < 10s
}

fn main() -> u8 {
  var script = Script()
  job = script.add_local("job")
  round: List<Step> = [:set_local(job, 1), :test_cancel, :clear_local(job)]
  worker = script.add_thread("worker", List.filled(120_000, round).join([]))
  results = [
    is_clean_in_time("survey", () => Survey(script, [worker]).is_clean()),
    is_clean_in_time("rehearsal", () => Rehearsal(script, worker).is_clean()),
  ]

  if results.has(false) { 1 } else { 0 }
}

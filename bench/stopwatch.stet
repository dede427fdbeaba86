// Times a benchmark's jobs, and prints a line for each.

// Returns a job's outcome, and how long it took.
pub fn timed<R: Owned, E>(job: fn() -> R fails E) -> (R, Duration) {
  start = Clock.monotonic()
  outcome = job()
  (outcome, Clock.monotonic() - start)
}

pub type Stopwatch { total: Duration }

pub fn Stopwatch.new() -> Stopwatch { Stopwatch { total: 0s } }

// Runs a job, and prints its time beside a summary of its outcome, which isn't timed.
pub fn Stopwatch.time<R: Owned, E>(
  edit self,
  name: Str,
  job: fn() -> R fails E,
  summarize: fn(R) -> Text,
) {
  (outcome, elapsed) = timed(job)
  @report(name, elapsed, summarize(outcome))
}

pub fn Stopwatch.report(edit self, name: Str, elapsed: Duration, summary: Str) {
  @total += elapsed
  print_line(name, elapsed, summary)
}

pub fn Stopwatch.print_total(self) { print_line("all jobs", @total) }

pub fn print_line(name: Str, elapsed: Duration, summary: Str = "") {
  Console.print("{name.pad_end(36)} {"{elapsed.ms()}".pad_start(6)} ms  {summary}".trim_end())
}

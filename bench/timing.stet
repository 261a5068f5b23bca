// How the programs in this folder time a call, and show the time.

pub fn time_of<E>(work: fn() fails E) -> Duration fails E {
  start = Clock.monotonic()
  work()
  Clock.monotonic() - start
}

// Times a call, and prints that as a row of a table.
pub fn print_time_of<E>(title: Str, work: fn() fails E) fails E {
  Console.print("{time_of(work).ms().with_commas().pad_start(7)} ms  {title}")
}

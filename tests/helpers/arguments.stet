// Reads the arguments of the programs that tests and benchmarks run.

// A program fails with this if its arguments are wrong.
pub data Usage { advice: Text }

pub Usage is Shown {
  fn text(self) -> Text { @advice }
}

pub fn Usage.number(self, word: Str) -> Size {
  Size.of(word.to_int() else fail self) else fail self
}

// Returns the number of records, for a program that takes no other argument.
pub fn record_count() -> Size {
  usage = Usage { advice: "give one argument, the number of records, which is at least 1000" }
  [argument] = Env.args() else fail usage
  count = usage.number("{argument}")
  if count < 1000 { fail usage }
  count
}

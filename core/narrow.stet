// A split keeps a small number or two for each record, and stores them as narrowly as they allow.

pub trait Narrow: Plain {
  // It holds the numbers from 0 to `limit - 1`.
  const limit: Int

  narrowed(number: Int) -> Self uses nothing
    claim result.widened() == number

  widened(self) -> Int uses nothing
    claim result >= 0

  // It's `==`, with a claim that generic code can use.
  is_same(self, other: Self) -> Bool uses nothing
    claim result == (@widened() == other.widened())
}

u8 is Narrow {
  limit = 1 << 8
  fn narrowed(number: Int) -> u8 { u8(number) }
  fn widened(self) -> Int { self }
  fn is_same(self, other: u8) -> Bool { self == other }
}

u16 is Narrow {
  limit = 1 << 16
  fn narrowed(number: Int) -> u16 { u16(number) }
  fn widened(self) -> Int { self }
  fn is_same(self, other: u16) -> Bool { self == other }
}

u32 is Narrow {
  limit = 1 << 32
  fn narrowed(number: Int) -> u32 { u32(number) }
  fn widened(self) -> Int { self }
  fn is_same(self, other: u32) -> Bool { self == other }
}

// Whether this type has a number for each of `count` things.
pub inline fn can_number<Number: Narrow>(count: Int) -> Bool { count <= Number.limit }

pub spec fn widened<Number: Narrow>(numbers: [Number]) -> [Int] {
  numbers.map(number => number.widened())
}

type FewPiles = Int where 1 <= it <= 5
type ShortSize = Int where 0 <= it <= 600

fn pile_in(piles: Piles<Text>, pile: Int, home: [Text]) -> List<Text> {
  var runs = List<[Text]>()
  piles.list_runs(pile, home, edit runs)
  runs.flat_map(run => run.list())
}

test "each pile has its own records, in order, wherever they're kept" (
  count: FewPiles,
  size: ShortSize,
  pattern: List<u8>,
  choice: u8,
) {
  labels = List.filled_by(size, at => u16(Int(pattern.get(at % (pattern.size + 1)) else 0) % count))
  var home = List.filled_by(size, at => "{at}")
  var dealer = Dealer<Text>.new(count, Int(choice) % (count + 1), size, _ => "placeholder")
  dealer.deal_home(edit home, 0, labels[..size / 3])
  dealer.deal_home(edit home, size / 3, labels[size / 3..])
  var piles = dealer.finish()

  wanted = List.filled_by(count, pile => {
    List.filled_by(size, at => at).filter(at => Int(labels[at]) == pile).map(at => "{at}")
  })

  for pile in 0..count {
    expect pile_in(piles, pile, home) == wanted[pile] and piles.size_of(pile) == wanted[pile].size
  }

  piles.leave_home(home)
  for pile in 0..count { expect pile_in(piles, pile, []) == wanted[pile] }
}

# shuffle

A Stet package that shuffles, samples and splits hundreds of millions of records from one seed, with the same outcome however many threads help.

Add it to your project with `stet add PATH/TO/THIS/FOLDER lab/shuffle`. It needs no permissions.

```stet
import lab/shuffle

fn main() {
  ids = [10, 11, 12, 13, 14, 15]
  seed: u64 = 7

  Console.print("{shuffle.shuffled(ids, seed)}")  // [11, 10, 13, 15, 14, 12]
  Console.print("{shuffle.sample(ids, 2, seed)}")  // [11, 10]

  weights = [1.0, 0.0, 5.0, 1.0, 0.0, 2.0]
  Console.print("{shuffle.weighted_sample(ids, weights, 3, seed)}")  // [12, 10, 15]

  animals = ["cat", "cat", "owl", "cat", "owl", "cat"]
  Console.print("{shuffle.split(ids, animals, [50, 50], seed)}")  // [[11, 13, 14], [10, 12, 15]]
}
```

demo/main.stet prepares a small experiment. Build and run it with `stet build demo/main.stet -o tmp/demo && tmp/demo`.

| Call | What it does | The same, as indexes |
|-|-|-|
| `in_place(edit records, seed)`, `shuffled(records, seed)` | Puts the records in a random order. | `order(size, seed)` |
| `sample(records, count, seed)` | Draws without replacement. The sample is the start of that seed's shuffle. | `sample_indexes(size, count, seed)` |
| `weighted_sample(records, weights, count, seed)` | Draws without replacement, each time in proportion to the weights that are left. Records come in the order drawn. | `weighted_indexes(weights, count, seed)` |
| `split(records, categories, shares, seed)` | Makes one part for each share, with each category's proportion in every part. A part keeps the input's order, so shuffle it before you train on it. | `split_indexes(categories, shares, seed)` |

- An outcome doesn't depend on the records' type, so columns that are given the same seed stay aligned. Use the indexes for records that are on disk, that borrow, or that are costly to copy.
- Shares are whole numbers, such as `[80, 10, 10]`. If they add up to the number of records, they're the parts' exact sizes. A category is anything that can be a Map's key.
- A sample fails if it asks for more records than can be drawn, or if a weight is negative, infinite or not a number. A split fails if a share is negative, or their total is zero or overflows. Both fail if their lists differ in size.
- The random numbers aren't fit for secrets, and 2^64 seeds can't reach every order of more than 20 records.

## Speed
The shuffle deals each record to a bucket that the seed and its position pick, and then shuffles the buckets in parallel, each in cache. These times are for 300 million 8-byte records on four cores of a 2.1 GHz Xeon. To get yours, run `stet build bench/main.stet -o tmp/bench && tmp/bench 300000000`, which takes about 11 GB.

| Job | Seconds |
|-|-:|
| Copying the list, on one thread | 0.8 |
| Copying it on all four | 0.45 |
| `in_place` | 1.3 |
| `shuffled` | 1.9 |
| A plain Fisher-Yates shuffle, on one thread | 7 |
| `sample` of 1%, and of 50% | 0.2, 1.8 |
| `weighted_sample` of 1%, and of 50% | 1.1, 9 |
| `split` in three, with 10 categories | 3.3 |

A shuffle's cost is mostly per record, so 64-byte records take no longer than a one-thread copy, and single bytes take over ten times as long. On one core, 8-byte records take about 4.5 times as long as a copy. A weighted sample sorts what it draws. A split with a million categories takes about four times as long as one with ten.

While it works, a shuffle holds a second copy of the records, a weighted sample about 40 bytes for each record drawn, and a split about 14 for each record.

## What's proved
These hold for every call that returns. The generic calls are proved for the record types that this project gives them.
- A weighted sample never has a record with zero weight, and is never drawn from weights that are negative, infinite or not a number. That it accepts all other requests that it can meet is only tested.
- A sample has exactly as many records as were asked for. An unweighted one is refused just when there are too few.
- The number of records that a split allots to each part from each category is less than one from the exact share. Counting the categories, and giving each part the records that it was allotted, are only tested.
- Shuffling one bucket loses and repeats nothing. Dealing records into the buckets and collecting them are only tested.

## What's checked at run time
On every split, each category's allotted counts are checked to add up to its size. Indexes and sums that aren't proved are checked too, and would panic rather than give a wrong answer.

## What's only tested
- A whole shuffle loses and repeats nothing, a sample has no record twice, and a split has each record once, with each part's size less than one from its share. The tests compare each job with a plain version, and test/full_size.stet checks the rules on 200 million records.
- One seed gives one outcome. test/thread_counts.stet compares thread counts, and tests/pinned.tests records outcomes that later versions have to keep. The compiler also checks that no call uses the clock, outside randomness or any other port.
- Orders and splits are fair, and weighted draws follow the weights, by chi-squared tests.

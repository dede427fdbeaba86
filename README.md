# shuffle

A Stet package that shuffles, samples and splits hundreds of millions of records from one seed, with the same outcome however many threads help.

Add it to your project with `stet add PATH/TO/THIS/FOLDER lab/shuffle`. It needs no permissions.

```stet
import lab/shuffle

fn main() {
  ids = [10, 11, 12, 13, 14, 15]
  seed: u64 = 7

  Console.print("{shuffle.shuffled(ids, seed)}")  // [11, 10, 13, 15, 14, 12]
  Console.print("{shuffle.sample(ids, 2, seed)}")  // [11, 10]

  weights = [1.0, 0.0, 5.0, 1.0, 0.0, 2.0]
  Console.print("{shuffle.weighted_sample(ids, weights, 3, seed)}")  // [12, 10, 15]

  animals = ["cat", "cat", "owl", "cat", "owl", "cat"]
  Console.print("{shuffle.split(ids, animals, [50, 50], seed)}")  // [[11, 13, 14], [10, 12, 15]]
}
```

demo/main.stet prepares a small experiment. Build and run it with `stet build demo/main.stet -o tmp/demo && tmp/demo`.

| Call | What it does | The same, as indexes |
|-|-|-|
| `in_place(edit records, seed)`, `shuffled(records, seed)` | Puts the records in a random order. | `order(size, seed)` |
| `sample(records, count, seed)` | Draws without replacement. The sample is the start of that seed's shuffle. | `sample_indexes(size, count, seed)` |
| `weighted_sample(records, weights, count, seed)` | Draws without replacement, each time in proportion to the weights that are left. Records come in the order drawn. | `weighted_indexes(weights, count, seed)` |
| `split(records, categories, shares, seed)` | Makes one part for each share, with each category's proportion in every part. A part keeps the input's order, so shuffle it before you train on it. | `split_indexes(categories, shares, seed)` |

- An outcome doesn't depend on the records' type, so columns that are given the same seed stay aligned. Use the indexes for records that are on disk, that borrow, or that are costly to copy.
- Shares are whole numbers, such as `[80, 10, 10]`. If they add up to the number of records, they're the parts' exact sizes. A category is anything that can be a Map's key.
- In a split, each record's chance of going to a part is that part's share, and splits that have the same counts are equally likely. But not every split can happen, since categories whose exact shares aren't whole are rounded together, in the order that they first appear. Ten one-record categories split by `[1, 1]` give only 32 of the 252 possible splits, and the first and last are never in the same part. If you have many tiny categories, and it matters which records end up together, shuffle the records and their categories first.
- A sample fails if it asks for more records than can be drawn, or if a weight is negative, infinite or not a number. A split fails if a share is negative, or their total is zero or overflows. Both fail if their lists differ in size.
- The random numbers aren't fit for secrets, and 2^64 seeds can't reach every order of more than 20 records.

## Speed
The shuffle deals each record to a bucket that the seed and its position pick, and then shuffles the buckets in parallel, each in cache. These times are for 200 million 8-byte records on four shared cores of a 2 GHz Xeon. Each is the median of five runs, which differed from it by up to a quarter.

| Job | Seconds |
|-|-:|
| `in_place` | 0.38 |
| `shuffled` | 0.62 |
| `in_place`, for 25 million 64-byte records | 0.31 |
| `sample` of 1%, and of 25% | 0.04, 0.2 |
| `weighted_sample` of 1%, and of 25% | 0.08, 0.64 |
| `split` in three, with 1,000 uneven categories | 1.1 |
| `split` in ten, with 100,000 | 1.7 |

There, copying the list takes 0.4 s on one thread and 0.2 s on all four, and a plain Fisher-Yates shuffle takes 3.5 s. On one core, `in_place` takes 1.3 s. With AVX2 and no AVX-512, the jobs together take about a tenth longer. A third to a half of a split's time goes to looking up each record's category.

To get your own times, run `stet build bench/experiment.stet -o tmp/bench && tmp/bench 200000000`, which takes 4.4 GB. bench/main.stet takes the same argument, and times the jobs beside a copy.

| While it works, besides its result | Holds about |
|-|-|
| A shuffle | a copy of half of the records, or up to all of them if there are under ten million |
| A sample | a copy of the records drawn |
| A weighted sample | a copy of the records drawn, and 8 bytes for each |
| A split | 4 to 6 bytes for each record, or up to 12 with over 256 parts. Then 1 or 4, and a copy of two million records, or more with thousands of parts |

Samples and splits copy each record that they return several times. If records own memory, as a Text does, or are 64 bytes or more, it can be two or three times as fast to get the indexes and copy each record once.

## What's proved
These hold for every call that returns. The generic calls are proved for the record types that this project gives them.
- A sample has exactly as many records as were asked for. An unweighted one is refused just when there are too few.
- The number of records that a split allots to each part from each category is less than one from the exact share. Counting the categories, and giving each part the records that it was allotted, are only tested.
- The routine that shuffles a list of fewer than 65,536 records loses and repeats nothing. Dealing a longer list into buckets, and shuffling those, are only tested.

## What's checked at run time
On every split, each category's allotted counts are checked to add up to its size. Indexes and sums that aren't proved are checked too, and would panic rather than give a wrong answer.

## What's only tested
- A weighted sample never has a record with zero weight, and is never drawn from weights that are negative, infinite or not a number. Those are `tested` claims in shuffle.stet, which were proved before the race was tuned. It also accepts all other requests that it can meet.
- A whole shuffle loses and repeats nothing, a sample has no record twice, and a split has each record once, with each part's size less than one from its share. The tests compare each job with a plain version, and test/full_size.stet checks the rules on 200 million records.
- One seed gives one outcome. test/thread_counts.stet compares thread counts, and tests/pinned.tests and test/full_size.stet record outcomes that later versions have to keep. The compiler also checks that no call uses the clock, outside randomness or any other port.
- By chi-squared tests, every order is equally likely, weighted draws follow the weights, each record's chance of a part is that part's share, and splits that have the same counts are equally likely.

# shuffle

A Stet package that shuffles, samples and splits hundreds of millions of records from one seed, with the same outcome however many threads help.

Add it to your project with `stet add PATH/TO/THIS/FOLDER lab/shuffle`. It needs no permissions.

```stet
import lab/shuffle

fn main() {
  ids = [10, 11, 12, 13, 14, 15]
  seed: u64 = 7

  Console.print("{shuffle.shuffled(ids, seed)}")  // [11, 10, 13, 15, 14, 12]
  Console.print("{shuffle.sample(ids, 2, seed)}")  // [11, 10]

  weights = [1.0, 0.0, 5.0, 1.0, 0.0, 2.0]
  Console.print("{shuffle.weighted_sample(ids, weights, 3, seed)}")  // [12, 10, 15]

  animals = ["cat", "cat", "owl", "cat", "owl", "cat"]
  Console.print("{shuffle.split(ids, animals, [50, 50], seed)}")  // [[11, 13, 14], [10, 12, 15]]

  // Each patient's scans stay together. Ann and Cy count as ill, so each part gets one of them.
  findings = ["well", "well", "ill", "ill", "well", "well"]
  patients = ["Ann", "Bo", "Ann", "Cy", "Di", "Cy"]
  parts = shuffle.grouped_split(ids, findings, patients, [50, 50], seed)
  Console.print("{parts}")  // [[13, 14, 15], [10, 11, 12]]

  // Three workers train on 12 records in batches of two, and this is worker 1.
  Console.print("{shuffle.order(12, seed)}")  // [10, 6, 8, 2, 7, 5, 11, 4, 3, 0, 1, 9]
  batches = shuffle.worker_batches(12, batch_size: 2, worker_count: 3, worker: 1, seed: seed)
  Console.print("{batches}")  // [[8, 2], [3, 0]]
}
```

demo/main.stet prepares a small experiment. Build and run it with `stet build demo/main.stet -o tmp/demo && tmp/demo`.

| Call | What it does | The same, as indexes |
|-|-|-|
| `in_place(edit records, seed)`, `shuffled(records, seed)` | Puts the records in a random order. | `order(size, seed)` |
| `sample(records, count, seed)` | Draws without replacement. The sample is the start of that seed's shuffle. | `sample_indexes(size, count, seed)` |
| `weighted_sample(records, weights, count, seed)` | Draws without replacement, each time in proportion to the weights that are left. Records come in the order drawn. | `weighted_indexes(weights, count, seed)` |
| `split(records, categories, shares, seed)` | Makes one part for each share, with each category's proportion in every part. A part keeps the input's order, so shuffle it before you train on it. | `split_indexes(categories, shares, seed)` |
| `grouped_split(records, categories, groups, shares, seed)` | Splits without breaking up a group, such as one patient's scans. Its parts keep the input's order too. | `grouped_split_indexes(categories, groups, shares, seed)` |
| `worker_batches(size, batch_size, worker_count, worker, seed)` | Gives one worker its batches of that seed's order, one for each step of training. | It returns indexes. |

- An outcome doesn't depend on the records' type, so columns that are given the same seed stay aligned. Use the indexes for records that are on disk, that borrow, or that are costly to copy.
- Shares are whole numbers, such as `[80, 10, 10]`. If they add up to the number of records, they're a plain split's exact sizes. A category or a group is anything that can be a Map's key.
- In a plain split, each record's chance of going to a part is that part's share, and splits that have the same counts are equally likely. But not every split can happen, since categories whose exact shares aren't whole are rounded together, in the order that they first appear. Ten one-record categories split by `[1, 1]` give only 32 of the 252 possible splits, and the first and last are never in the same part. If you have many tiny categories, and it matters which records end up together, shuffle the records and their categories first, both by one seed.
- A sample fails if it asks for more records than can be drawn, or if a weight is negative, infinite or not a number. A split, plain or grouped, fails if a share is negative, or their total is zero or overflows. All of them fail if their lists differ in size.
- The random numbers aren't fit for secrets, and 2^64 seeds can't reach every order of more than 20 records.

## Grouped splits
A group's records may be anywhere in the list, and they all go to one part.
- **A group counts under the rarest category that it holds,** which is the one with the fewest records in the whole list. In a tie, it's the one that appears first there.
- **Proportions go by records.** Take the groups that count under a category, with all of their records. Each part's number of those differs from its exact share by less than the size of the largest of those groups.
- **Each group's chance of going to a part is that part's share,** whatever its size or place. Two groups of one size that count under one category are interchangeable.
- It's unrelated to the plain split from the same seed, even if each group is one record.

Two things aren't promised:
- **Part sizes** are only right on average. Each category is shared out by itself, so their errors can add up. With few groups, a part may be empty.
- **The counts of a category whose records are in groups that count under another.** If most well scans belong to patients who also have an ill one, they go wherever those patients do, and a part may get far from its share of them.

## Workers' batches
In each step, the workers take the next batches of `order(size, seed)` in turn, starting with worker 0. Each makes its own call, and needs nothing from the others.
- **Every worker gets the same number of batches,** and none is empty or larger than the batch size. No records give no batches.
- **No record is dropped or repeated.** Every step before the last two is full.
- **The last two steps share the remaining records evenly.** Their batches differ in size by one at most, and the larger ones are taken first. So no batch has fewer records than half the batch size, rounded down, unless there's only one step, whose batches share all the records in the same way.
- **A request is refused if those can't all hold.** That's when there are some records but fewer than workers, or when batches of one don't divide evenly among the workers. Every worker gets the same refusal, so none is left waiting.
- It also fails if the number of records is negative or more than a list can hold, if the batch size or the number of workers is below one, or if the worker's number isn't from 0 to `worker_count - 1`.

| Records, for two workers with batches of four | Worker 0's batch sizes | Worker 1's |
|-:|-|-|
| 16 | 4, 4 | 4, 4 |
| 14 | 4, 3 | 4, 3 |
| 9 | 3, 2 | 2, 2 |
| 18 | 4, 3, 2 | 4, 3, 2 |
| 5 | 3 | 2 |

**The last two steps changed in January 2027.** Earlier versions filled their batches as far as they could, which left some with one record. So if the records don't fill the last step, a seed may now give other batches in those steps, and all of a run's workers need the same version. The order and the earlier steps are as they were. This is the one exception to the rule that a seed's outcome holds in later versions.

## Speed
The shuffle deals each record to a bucket that the seed and its position pick, and then shuffles the buckets in parallel, each in cache. These times are for 200 million 8-byte records on four shared cores of a 2 GHz Xeon. Each is the median of five runs, which differed from it by up to a quarter.

| Job | Seconds |
|-|-:|
| `in_place` | 0.38 |
| `shuffled` | 0.62 |
| `in_place`, for 25 million 64-byte records | 0.31 |
| `sample` of 1%, and of 25% | 0.03, 0.32 |
| `weighted_sample` of 1%, and of 25% | 0.09, 0.83 |
| `split` in three, with 1,000 uneven categories | 1.1 |
| `split` in ten, with 100,000 | 1.7 |
| `grouped_split` in three, with 2 million groups whose records are adjacent, and scattered | 2.2, 9.6 |
| `split` with those groups as its categories | 1.8, 7.7 |
| `grouped_split` with 10 million groups, adjacent and scattered | 4.2, 21 |
| `split` with those groups as its categories | 4.2, 18 |

There, copying the list takes 0.4 s on one thread and 0.2 s on all four, and a plain Fisher-Yates shuffle takes 3.5 s. On one core, `in_place` takes 1.3 s. With AVX2 and no AVX-512, the jobs together take about a tenth longer. A third to a half of a split's time goes to looking up each record's category.

`worker_batches` gets the whole order, and copies the worker's batches out of it. Each batch is a list of its own, so tiny ones cost much more. On top of the order, a worker takes about 18 ns and 32 bytes for each batch that it gets, and 1 ns and 8 to 10 bytes for each record in them. A lone worker's batches of one take seven or eight times as long as the order.

| For 200 million records | Seconds | Peak GB, with the result |
|-|-:|-:|
| `order` | 0.6 | 2.5 |
| One of eight workers, with batches of 32 or 500 | 0.6 | 2.6 |
| One of eight workers, with batches of one | 1.0 | 2.6 |
| A lone worker, with batches of 32 or 500 | 0.9 | 3.4 |
| A lone worker, with batches of four | 1.5 | 4.4 |
| A lone worker, with batches of one | 4.2 | 9.6 |

To get your own times, run `stet build bench/experiment.stet -o tmp/bench && tmp/bench 200000000`, which takes 4.4 GB. bench/main.stet takes the same argument, and times the jobs beside a copy. bench/grouped.stet also takes the number of groups.

| While it works, besides its result | Holds about |
|-|-|
| A shuffle | a copy of half of the records, or up to all of them if there are under ten million |
| A worker's batches | the whole order, at 8 bytes for each record, and what shuffling it holds. With tiny batches the result is larger than that, as above |
| A sample | 16 bytes for each record drawn, and 7 bytes for every thousand records that it draws from, or a few MB if those are under a billion |
| A weighted sample | 24 bytes for each record drawn |
| A split | 4 to 6 bytes for each record, or up to 12 with over 256 parts. Then 1 or 4, and a copy of two million records, or more with thousands of parts |
| A grouped split | 4 to 8 bytes for each record, and 100 for each group or category, or about 1,000 if its records are scattered. Then what a split ends with. The scattered jobs above peak at 2.7 and 5.6 GB |

A list that's partly in order, such as a sorted file followed by an unsorted one, takes about as much time and memory to split as one that's all scattered, or less.

A sample copies only the records that it returns, once each. A shuffle or a split copies each record up to five times, and if records own memory, as a Text does, it may hold one more copy of that memory. For those, or records of 64 bytes or more, it can be two or three times as fast to get the indexes and copy each record once.

Two costs don't follow from how many records come out:
- **A plain split is slow if it has both many categories and many parts,** however few records there are. Each pair of a category and a part takes 10 bytes, and up to a microsecond or more on one thread. Two million records in 100,000 categories take 0.2 s to split in 10, 3.5 s in 100, and 86 s in 1,000. To make many equal parts, split in stages, with a new seed for each call. Three stages of 10 take 4 s there, and every count is still within one of its share. A category also takes from 60 bytes to a few thousand, so 20 million one-record categories take 6 s and 2 GB.
- **A sample passes over every position,** however few it draws, and holds a few of the shuffle's buckets. So its time grows in proportion to the number of records that it draws from, and past half a billion so does its memory. Ten indexes take 4 MB out of 200 million, half a second and 63 MB out of ten billion, 4.4 s and 690 MB out of 100 billion, and 48 s and 6.3 GB out of a trillion. The list that `sample_indexes` returns keeps about a third of that memory, so if you collect many, keep a copy of each, as `indexes[..].list()` makes.

A grouped split has no cost for each pair of a category or a group and a part. Two million one-record groups in 100,000 categories take 0.4 s to split in 1,000. It does look up each record's category as well as its group, so many categories add to its time: the 2 million adjacent groups above take 2.9 s with 100,000 scattered categories, and 8 s with 2 million.

## What's proved
These are claims on the calls in shuffle.stet, and hold at any size, for every call that returns.
- **A shuffle** loses and repeats nothing.
- **A sample** has exactly as many records as were asked for, all from the list, and none more often than the list has it. So no index is drawn twice. It's refused just when there are too few records.
- **A weighted sample** has exactly as many records as were asked for, all with a positive weight, and none more often than the list has it. It's refused if any weight is negative, infinite or not a number, and a weight that it calls bad is one of those. That it accepts every request that it can meet is only tested.
- **A plain split** has each record in exactly one part, in the input's order. Each category's count in each part is less than one from its exact share. It's refused just when the shares are bad or the lists differ in size.
- **A grouped split** has each record in exactly one part, in the input's order, and never breaks up a group. Each group counts under its rarest category, with ties settled as above. The records that count under a category are shared out with an error smaller than the largest of their groups. It's refused just when the shares are bad or the lists differ in size, and it blames the groups just when their list is the wrong size.
- **Every worker gets the same number of batches,** and none is empty or larger than the batch size. A request is refused just in the cases under "Workers' batches", and the reason that it gives is true.
- **The workers' batches, taken in turn, are exactly the seed's order,** so they lose and repeat nothing (in proved.stet). They're all full if the records fill the last step. Otherwise only the last two steps have short ones.
- **The batches of the last two steps differ in size by one at most,** across all the workers, and the larger ones come first (in proved.stet). With two steps or more, no batch has fewer records than half the batch size, rounded down.

Where the proofs stop:
- They don't say that a seed gives the same outcome on another machine or in another version. That's only tested, and the workers rely on it: if two got different orders, they would repeat some records and miss others, with no warning.
- They don't say which order, sample or split comes out, or that chance is fair. A shuffle that moved nothing would meet them, and so would a weighted sample that treated all positive weights alike.
- They don't say that a call returns, or doesn't panic, or how much time or memory it takes.
- The generic calls are proved for the types that this project gives them, which include integers, Text (in proved.stet) and a few records. To have one proved for your own type, put a claim on your function that calls it.
- They assume the claims of Stet's standard library, that a parallel loop gives a plain loop's result, and that vector instructions do what their source says. The scripts below test the last two.

## What's checked at run time
On every plain split, each category's allotted counts are checked to add up to its size, and the proof of a split relies on that. So are the bounds that share a list among threads, and that a large shuffle doesn't read a pile from a stretch that it has already refilled. Indexes and sums that aren't proved are checked too. Any of these would panic rather than give a wrong answer.

## What's only tested
- **One seed gives one outcome.**
  - test/thread_counts.stet runs every call on each number of real threads, up to eight or the machine's cores. It uses records and categories that own memory too, and checks that each call gives the records at its indexes.
  - test/machines.sh compares builds with AVX-512, without it, with no vectors and as WebAssembly. The first needs a processor that has it, and the last needs node. No test runs on Arm.
  - That script, tests/pinned.tests and test/full_size.stet record outcomes that later versions have to keep.
  - The compiler also checks that no call uses the clock, outside randomness or any other port.
- **Chance is fair,** by chi-squared tests. Every order is equally likely, weighted draws follow the weights, each record's chance of a part is that part's share, and plain splits that have the same counts are equally likely. In a grouped split, like groups are interchangeable.
- A share of zero gives an empty part in a grouped split, and renaming its groups or categories doesn't change it.
- A grouped split's time and memory with many categories and parts. test/many_parts.stet times it.
- Peak memory. test/memory.sh holds batches and samples to the figures above, and compares splits of partly ordered lists with a scattered one's. No test checks their times.
- In a plain split, each part's size is less than one from its exact share, and so are the counts after splitting equally in stages.
- The wording of a refusal of batches, and which reason it gives if there are several. test/large_batches.stet checks one worker's batches of 40 million records.
- A sample is the start of the shuffle, and a larger weighted sample begins with the smaller one.
- How often each call copies a record, wherever it is in the list.
- A weighted sample is only refused for the reasons above, names the first bad weight, and says rightly how many records can be drawn.
- Calls return without panicking. The tests compare each job with a plain version, and test/full_size.stet checks the rules on 200 million records.

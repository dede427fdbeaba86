# shuffle

This Stet package shuffles, samples and splits the records for an experiment. You give it a seed, and that seed gives the same outcome on any machine, however many threads help, so a colleague can repeat your work. It's built for hundreds of millions of records, which four cores shuffle in about the time that one takes to copy them.

## Getting started
Add the package to your project with `stet add PATH/TO/THIS/FOLDER lab/shuffle`. It needs no permissions. Put this program in src/main.stet, and run it with `stet run src/main.stet`. The comments show what it prints.

```stet
import lab/shuffle

fn main() {
  ids = [10, 11, 12, 13, 14, 15]
  seed: u64 = 7

  Console.print("{shuffle.shuffled(ids, seed)}")  // [11, 10, 13, 15, 14, 12]
  Console.print("{shuffle.sample(ids, 2, seed)}")  // [11, 10]

  weights = [1.0, 0.0, 5.0, 1.0, 0.0, 2.0]
  Console.print("{shuffle.weighted_sample(ids, weights, 3, seed)}")  // [12, 10, 15]

  // Each half gets two cats and one owl.
  animals = ["cat", "cat", "owl", "cat", "owl", "cat"]
  Console.print("{shuffle.split(ids, animals, [50, 50], seed)}")  // [[11, 13, 14], [10, 12, 15]]
}
```

The package can also [split without breaking up groups](#grouped-splits), such as one patient's scans, and [give each worker its batches](#workers-batches) for training. For a longer example, run `stet run demo/main.stet` in this folder.

## What's proved
Stet proves these rules at any size, for every call that returns. The claims are in shuffle.stet and proved.stet.
- **A shuffle** loses and repeats nothing.
- **A sample** has as many records as you asked for, all from the list, and none more often than the list has it. It's refused just when there are too few records.
- **A weighted sample** has as many records as you asked for, all with a positive weight, and none more often than the list has it. It's refused if a weight is negative, infinite or not a number, and any weight that it calls bad is one of those.
- **A split,** plain or grouped, puts each record in exactly one part, in the input's order. It's refused just when the shares are bad or the lists differ in size.
- **A plain split** keeps each category's count in each part less than one from its exact share.
- **A grouped split** never breaks up a group. Each group counts under its rarest category, and the records that count under a category are shared out with an error smaller than the largest of their groups. A refusal blames the groups just when their list is the wrong size.
- **The workers' batches,** taken in turn, are exactly the seed's order. Their number and sizes follow the rules [below](#workers-batches). A request is refused just in the cases listed there, and the reason that it gives is true.

The proofs don't say which outcome a seed gives, so a shuffle that moved nothing would meet them. They cover the record types that this project uses, which include integers and Text. To have a call proved for your own type, put a claim on your function that calls it. They assume the claims of Stet's standard library, that a parallel loop gives a plain loop's result, and that vector instructions do what their source says.

A few facts are checked on every call instead, which would panic rather than give a wrong answer. A plain split checks that each category's counts add up to its size, and its proof relies on that. A large shuffle checks that it doesn't read records that it has already overwritten. The bounds that divide a list among threads, and any unproved index or sum, are checked too.

## What's only tested
- **One seed gives one outcome.** Tests compare up to eight real threads, and builds with AVX-512, without it, with no vectors and as WebAssembly, as far as the machine allows. None runs on Arm. They also record outcomes that later versions have to keep. Workers rely on this rule, since two with different orders would repeat some records and miss others, with no warning.
- **Chance is fair.** Every order is equally likely, weighted draws follow the weights, and each record's chance of going to a part is that part's share. Plain splits that have the same counts are equally likely, and two groups of one size that count under one category are interchangeable.
- **One seed can serve several jobs.** Its shuffle, weighted sample, plain split and grouped split are unrelated to each other.
- **Samples can grow.** A sample is the start of that seed's shuffle, and a larger weighted sample begins with the smaller one.
- **A plain split's parts** each have a size that's less than one from its exact share. So do the counts after splitting equally in stages.
- **Renaming** the categories or the groups doesn't change a split, and a share of zero gives an empty part.
- **Refusals** are worded rightly. A weighted sample accepts every request that it can meet, names the first bad weight, and says how many records can be drawn. Which of several reasons a refusal of batches gives is only tested too.
- **Calls return without panicking.** Tests compare each job with a plain version, and check the rules on 200 million records, or 40 million for batches.
- **Some costs** are tested: how often a call copies a record, the peak memory of batches, samples and partly ordered splits, and a grouped split's time and memory with many parts. The other figures below were measured by hand.

## The calls
| Call | What it does | The same, as indexes |
|-|-|-|
| `in_place(edit records, seed)`, `shuffled(records, seed)` | Puts the records in a random order. | `order(size, seed)` |
| `sample(records, count, seed)` | Draws records without replacement. | `sample_indexes(size, count, seed)` |
| `weighted_sample(records, weights, count, seed)` | Draws without replacement, each time in proportion to the weights that are left. Records come in the order drawn. | `weighted_indexes(weights, count, seed)` |
| `split(records, categories, shares, seed)` | Makes one part for each share, with each category's proportion in every part. | `split_indexes(categories, shares, seed)` |
| `grouped_split(records, categories, groups, shares, seed)` | Splits without breaking up a group. | `grouped_split_indexes(categories, groups, shares, seed)` |
| `worker_batches(size, batch_size, worker_count, worker, seed)` | Gives one worker a batch for each step of training. | It returns indexes. |

An outcome doesn't depend on the records' type, so columns that are given the same seed stay aligned. Use the indexes for records that are on disk, that borrow, or that are costly to copy. The random numbers aren't fit for secrets, and 2^64 seeds can't reach every order of more than 20 records.

A sample fails if it asks for more records than can be drawn, or if a weight is negative, infinite or not a number. A split fails if a share is negative, or if their total is zero or overflows. Any call fails if its lists differ in size.

### Plain splits
Shares are whole numbers, such as `[80, 10, 10]`. If they add up to the number of records, they're the parts' exact sizes. A category or a group is anything that can be a Map's key. A part keeps the input's order, so shuffle it before you train on it.

Not every split can happen, because categories whose exact shares aren't whole are rounded together, in the order that they first appear. Ten one-record categories split by `[1, 1]` give only 32 of the 252 possible splits, and the first and last are never in the same part. If you have many tiny categories and this matters, shuffle the records and their categories first, both by one seed.

### Grouped splits
A group's records may be anywhere in the list, and they all go to one part.

```stet
import lab/shuffle

fn main() {
  scans = [10, 11, 12, 13, 14, 15]
  findings = ["well", "well", "ill", "ill", "well", "well"]
  patients = ["Ann", "Bo", "Ann", "Cy", "Di", "Cy"]

  // Ann and Cy count as ill, so each part gets one of them.
  parts = shuffle.grouped_split(scans, findings, patients, [50, 50], seed: 7)
  Console.print("{parts}")  // [[13, 14, 15], [10, 11, 12]]
}
```

A group counts under the rarest category that it holds, which is the one with the fewest records in the whole list. In a tie, it's the one that appears first there. The groups that count under a category are then shared out by their numbers of records, and each part misses its exact share by less than the largest of those groups.

Three things aren't promised:
- **A part may get none of a rare category.** If only two patients are ill and there are three parts, at least one part has no ill record, whatever the seed.
- **Part sizes are only right on average.** Each category is shared out by itself, so their errors can add up. With few groups, a part may be empty.
- **A category can miss its share if its records count under another.** If most well scans belong to patients who also have an ill one, they go wherever those patients do.

### Workers' batches
In each step, the workers take the next batches of `order(size, seed)` in turn, starting with worker 0. Each makes its own call, and needs nothing from the others.

```stet
import lab/shuffle

fn main() {
  Console.print("{shuffle.order(12, seed: 7)}")  // [10, 6, 8, 2, 7, 5, 11, 4, 3, 0, 1, 9]
  batches = shuffle.worker_batches(12, batch_size: 2, worker_count: 3, worker: 1, seed: 7)
  Console.print("{batches}")  // [[8, 2], [3, 0]]
}
```

- Every worker gets the same number of batches, and none is empty or larger than the batch size. No records give no batches.
- Every step before the last two is full, and so are those two if the records fill them.
- The last two steps share the remaining records evenly. Their batches differ in size by one at most, and the larger ones are taken first. With 18 records and batches of four, each of two workers gets batches of 4, 3 and 2.
- No batch has fewer records than half the batch size, rounded down, unless there's only one step. That step shares all the records in the same way.

A request is refused if there are some records but fewer than workers, or if batches of one don't divide evenly among the workers. Every worker gets the same refusal, so none is left waiting. It's also refused if the number of records is negative or more than a list can hold, if the batch size or the number of workers is below one, or if the worker's number isn't from 0 to `worker_count - 1`.

**The last two steps changed in January 2027.** Earlier versions filled their batches as far as they could, which left some with one record. So if the records don't fill the last step, a seed may now give other batches in those steps, and all of a run's workers need the same version. The order and the earlier steps are as they were. This is the one exception to the rule that a seed's outcome holds in later versions.

## Time and memory
These times are for 200 million 8-byte records on four shared cores of a 2 GHz Xeon. Each is the median of five runs, which differed from it by up to a quarter. With AVX2 and no AVX-512, the jobs together take about a tenth longer.

| Job | Seconds |
|-|-:|
| Copying the list on one thread, for comparison | 0.4 |
| Copying it on all four | 0.2 |
| A plain Fisher-Yates shuffle, for comparison | 3.5 |
| `in_place` | 0.38 |
| `in_place` on one core | 1.3 |
| `in_place` for 25 million 64-byte records | 0.31 |
| `shuffled` | 0.62 |
| `sample` of 1% | 0.03 |
| `sample` of 25% | 0.32 |
| `weighted_sample` of 1% | 0.09 |
| `weighted_sample` of 25% | 0.83 |
| `split` in three parts, with 1,000 uneven categories | 1.1 |
| `split` in ten parts, with 100,000 uneven categories | 1.7 |

To get your own times, run `stet build bench/experiment.stet -o tmp/bench && tmp/bench 200000000`, which takes 4.4 GB. bench/main.stet takes the same argument, and times the jobs beside a copy. bench/grouped.stet also takes the number of groups.

The memory below is what a call holds while it works, besides its input and its result. A sample copies only the records that it returns, once each. A shuffle or a split copies each record up to five times, and if records own memory, as a Text does, it may hold one more copy of that memory. For those, or for records of 64 bytes or more, it can be two or three times as fast to get the indexes and copy each record once.

### The cost of shuffles and samples
A shuffle holds a copy of half of the records, or up to all of them if there are under ten million. A weighted sample holds 24 bytes for each record drawn.

A plain sample holds 16 bytes for each record drawn. It also holds 7 bytes for every thousand records that it draws from, or a few MB if those are under a billion. It passes over every position, however few it draws, so its time grows with the list too.

| Ten indexes drawn out of | Seconds | Memory |
|-|-:|-:|
| 200 million | 0.01 | 4 MB |
| Ten billion | 0.5 | 63 MB |
| 100 billion | 4.4 | 690 MB |
| A trillion | 48 | 6.3 GB |

The list that `sample_indexes` returns keeps about a third of that memory. If you collect many, keep a copy of each, as `indexes[..].list()` makes.

### The cost of splits
A split first chooses each record's part, and then copies the records.
- While it chooses, a plain split holds 4 to 6 bytes for each record, or up to 12 with over 256 parts. Each category takes from 60 bytes to a few thousand more, so 20 million one-record categories take 6 s and 2 GB.
- While it chooses, a grouped split holds 4 to 8 bytes for each record. Each group or category takes 100 bytes more, or about 1,000 if its records are scattered through the list.
- While it copies, either kind holds 1 byte for each record, or 4 with over 256 parts. It also holds a buffer of two million records, or more if there are thousands of parts.

Many groups or categories cost most when their records are scattered. A list that's partly in order, such as a sorted file followed by an unsorted one, costs about as much as a scattered one, or less.

| 200 million records, in three parts | Seconds if each group's records are adjacent | Seconds if they're scattered |
|-|-:|-:|
| `grouped_split` with 2 million groups | 2.2 | 9.6 |
| `grouped_split` with 10 million groups | 4.2 | 21 |
| `split` with 2 million groups as its categories | 1.8 | 7.7 |
| `split` with 10 million groups as its categories | 4.2 | 18 |

The scattered grouped splits hold 2.7 GB at their peak with 2 million groups, and 5.6 GB with 10 million. Many categories slow a grouped split too. With 2 million adjacent groups, it takes 2.9 s if there are 100,000 scattered categories, and 8 s if there are 2 million.

**A plain split is slow if it has both many categories and many parts,** however few records there are. Each pair of a category and a part takes 10 bytes, and up to a microsecond or more on one thread. Two million records in 100,000 categories take 0.2 s to split in 10 parts, 3.5 s in 100, and 86 s in 1,000. To make many equal parts, split in stages, with a new seed for each call. Three stages of 10 take 4 s for those records. A grouped split has no cost for each pair of a part and a category or group, and splits those records in 1,000 parts in 0.4 s if each is its own group.

### The cost of batches
Each worker gets the whole order, at 8 bytes for each record plus what shuffling it holds, and copies its batches out of that. Each batch is a list of its own, so tiny ones cost much more. On top of the order, a worker takes about 18 ns and 32 bytes for each batch that it gets, and 1 ns and 8 to 10 bytes for each record in them.

| For 200 million records | Seconds | Peak GB, with the result |
|-|-:|-:|
| `order` alone | 0.6 | 2.5 |
| One of eight workers, with batches of 32 or 500 | 0.6 | 2.6 |
| One of eight workers, with batches of one | 1.0 | 2.6 |
| A lone worker, with batches of 32 or 500 | 0.9 | 3.4 |
| A lone worker, with batches of four | 1.5 | 4.4 |
| A lone worker, with batches of one | 4.2 | 9.6 |

To work on the package itself, start with AGENTS.md, which says where its code and tests are.

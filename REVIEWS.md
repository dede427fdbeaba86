# Reviews

## 2027-01-07, at 1329ade
**No bug found.**

### What I tried
All of it was from a separate project that added the package with `stet add`.
- README.md's example, and its table of batch sizes. Both are right.
- 1,500 random requests of each kind, checked against the rules by code of my own, once on four threads and once mostly on one. Sizes ran from 0 to 2 million, with many at the edges of buckets and stripes. They had up to 300 parts, shares of zero and shares whose total is near the largest Int, up to 70,000 categories, and renamed categories and groups. Weights ran from the least float to the greatest, with -0.0 and several bad ones at once. Batch sizes ran from 1 to the largest Int.
- Records of no size, of 150 KB, and with text and NaN in them. Categories that are variants, optionals and tuples. Calls from inside a parallel loop.
- Fairness over consecutive seeds, for shuffles, weighted draws and both splits, and within orders of 100 million records.
- Times with nine patterns of weights, with group names that differ only in their high bits or share a long prefix, with a million parts, and for batches of 200 million records.

### For the owner to decide
README.md or NOTES.md names each of these gaps, but they could hurt a user.
1. **Ordinary data ends with several batches of one record** (question 2 in NOTES.md). With 60,000 records, eight workers and batches of 64, the last step's batches have 64, 26, 1, 1, 1, 1, 1 and 1 records. Even ones would have 12 each. If the workers' mean losses are averaged, each of those six records counts 64 times as much as usual, and batch normalization may refuse a batch of one. Decide soon, since these outcomes are pinned.
2. **Batches of one are refused for most numbers of records** (question 1). 1,281,167 records among eight workers are refused, with a clear message, and no option drops or repeats the odd seven. A caller who passes a smaller size to get around it leaves out the same last records for every seed.
3. **Tiny batches miss the ticket's "about as long as getting the whole order".** For 200 million records, `order` took 0.6 s. A lone worker's batches of one took 4.4 to 5 s and 9 GB, which is about eight times as long, where README.md says four. One of eight workers took 1.1 s, and 0.6 s with batches of 32 or 500.
4. **A small sample of a huge range takes memory as well as time.** README.md gives the time, but for memory only 16 bytes for each record drawn. Ten indexes out of ten billion took 0.6 s and 60 MB, and out of 100 billion, 5.6 s and 660 MB. Out of 200 million, it's 13 ms and 13 MB.

These are still as README.md says, and the grouped split's ticket accepted them:
- A plain split of two million records in 100,000 categories into 1,000 parts took 94 s and 1 GB.
- Ten one-record categories split by `[1, 1]` gave only 32 splits in 100,000 seeds.
- A grouped split of ten one-group categories by `[8, 1, 1]` left the last part empty, with no warning, for 35% of seeds.
- A category can miss its share if its records count under another. With 100 ill patients, ten of whom also have 100 well scans each, halving didn't give each part 500 well scans for 11% of seeds.

## 2027-01-07, a second review, at 9612bc3
**No bug found.**

### What I tried
I looked where the review above didn't, again from a separate project.
- **Other ways to run it.** As JavaScript, every fingerprint in tests/outcomes.txt is the same. A constant that's worked out at build time matches the same call at run time, and 24 tasks at once match the calls made in turn. Arm, Mac and Windows are still untried, since this toolchain has no runtime for them.
- **Sizes past 32-bit limits.** A shuffle of 4.5 billion bytes kept their counts, and began with that seed's sample. Both splits of 2.2 billion records had counts that the rules allow. Four million indexes out of ten billion were distinct and evenly spread.
- **Known answers and ties.** Drawing 85 of 120 million records with weights of 1, 2 and 3 gave each weight its expected count, to within chance. With 200 million equal weights, samples of five sizes were each the start of the whole draw.
- **Sixteen kinds of category and group,** such as lists, i128s, Decimals, dates, records, Frozen and borrowed text. Each split just as its plain numbers did, and none took three times as long. I also shuffled maps, records that share one Frozen, and the middle of a list.
- **Many calls.** 200 epochs of every job on text, with refusals among them, peaked at 120 MB, and five at 89 MB. Jobs on 20 records take under 5 µs each. Eight workers' processes on four cores took no longer than they would in turn.
- **Plain splits of other shapes,** from 2 categories in 100,000 parts to 21,841 in 1,024, and 10 in a million, with equal, uneven and exact shares. Every part's size was within one of its share.
- **Shipping.** README.md's example passes `stet release` in a new project, and `stet prove deps` passes there, though proofs/ isn't copied.

### For the owner to decide
The four questions above are still open. Here is one more, and its answers aren't wrong, only costly.

5. **A split can take nearly twice the memory if its list begins in order and is scattered after that,** as when a small sorted file comes before a large unsorted one. README.md's figures for scattered groups don't cover this. These are for 200 million records split by `[8, 1, 1]`. The second column changes only the first 8,192 records, to runs of 100 from one group. Memory is the peak, and includes up to 1 GB of input.

| Call | All scattered | The first 8,192 in order |
|-|-|-|
| `grouped_split_indexes`, 2 million groups | 6 to 8 s, 3.6 GB | 11 to 14 s, 6.6 GB |
| `grouped_split_indexes`, 10 million groups | 17 s, 6.4 GB | 26 s, 9.6 GB |
| `split_indexes`, 2 million categories | 6 s, 3.0 GB | 12 s, 6.1 GB |

# Reviews

## 2027-01-07, at 1329ade
**No bug found.**

### What I tried
All of it was from a separate project that added the package with `stet add`.
- README.md's example, and its table of batch sizes. Both are right.
- 1,500 random requests of each kind, checked against the rules by code of my own, once on four threads and once mostly on one. Sizes ran from 0 to 2 million, with many at the edges of buckets and stripes. They had up to 300 parts, shares of zero and shares whose total is near the largest Int, up to 70,000 categories, and renamed categories and groups. Weights ran from the least float to the greatest, with -0.0 and several bad ones at once. Batch sizes ran from 1 to the largest Int.
- Records of no size, of 150 KB, and with text and NaN in them. Categories that are variants, optionals and tuples. Calls from inside a parallel loop.
- Fairness over consecutive seeds, for shuffles, weighted draws and both splits, and within orders of 100 million records.
- Times with nine patterns of weights, with group names that differ only in their high bits or share a long prefix, with a million parts, and for batches of 200 million records.

### For the owner to decide
README.md or NOTES.md names each of these gaps, but they could hurt a user.
1. **Ordinary data ends with several batches of one record** (question 2 in NOTES.md). With 60,000 records, eight workers and batches of 64, the last step's batches have 64, 26, 1, 1, 1, 1, 1 and 1 records. Even ones would have 12 each. If the workers' mean losses are averaged, each of those six records counts 64 times as much as usual, and batch normalization may refuse a batch of one. Decide soon, since these outcomes are pinned.
2. **Batches of one are refused for most numbers of records** (question 1). 1,281,167 records among eight workers are refused, with a clear message, and no option drops or repeats the odd seven. A caller who passes a smaller size to get around it leaves out the same last records for every seed.
3. **Tiny batches miss the ticket's "about as long as getting the whole order".** For 200 million records, `order` took 0.6 s. A lone worker's batches of one took 4.4 to 5 s and 9 GB, which is about eight times as long, where README.md says four. One of eight workers took 1.1 s, and 0.6 s with batches of 32 or 500.
4. **A small sample of a huge range takes memory as well as time.** README.md gives the time, but for memory only 16 bytes for each record drawn. Ten indexes out of ten billion took 0.6 s and 60 MB, and out of 100 billion, 5.6 s and 660 MB. Out of 200 million, it's 13 ms and 13 MB.

These are still as README.md says, and the grouped split's ticket accepted them:
- A plain split of two million records in 100,000 categories into 1,000 parts took 94 s and 1 GB.
- Ten one-record categories split by `[1, 1]` gave only 32 splits in 100,000 seeds.
- A grouped split of ten one-group categories by `[8, 1, 1]` left the last part empty, with no warning, for 35% of seeds.
- A category can miss its share if its records count under another. With 100 ill patients, ten of whom also have 100 well scans each, halving didn't give each part 500 well scans for 11% of seeds.

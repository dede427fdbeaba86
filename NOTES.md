# Notes

## Open questions
None.

## Rules that must always hold
1. One seed gives one outcome, at any thread count, on any machine and in later versions. The owner has made one exception, for where the last two steps' batches are cut, and README.md records it.
2. Chance is fair. Every order is equally likely, and a weighted draw follows the weights. In any split, each record's chance of going to a part is that part's share, even if it's a category's only record, so the seed decides which way an exact share is rounded. Plain splits that have the same counts are equally likely. A grouped split is as likely as the one that swaps two groups of one size that count under one category.
3. A shuffle loses nothing and repeats nothing.
4. A sample has as many records as were asked for, and never has one twice. A record with zero weight is never sampled.
5. A split puts each record in exactly one part. A plain one keeps each category's count in each part within one of its exact share, and a grouped one never breaks up a group. An exact share goes by the shares, and not by a part's actual size.
6. In a grouped split, the records of the groups that count under a category are shared out with an error smaller than the largest of those groups. A group counts under the rarest category that it holds: the one with the fewest records in the whole list, or in a tie the one that appears first there.
7. The workers' batches, taken in turn with worker 0 first in each step, are exactly the seed's order. Every worker gets the same number, and none is empty or larger than the batch size. A request that can't meet this is refused. Every step before the last two is full. The batches of the last two steps, or of the only one, differ in size by one at most, and the larger ones are taken first. So with two steps or more, none has fewer records than half the batch size, rounded down.

## Other rules
- Any positive weight can be drawn, however small. A weight of -0.0 counts as zero.
- Reordering the records or the shares changes a split. Adding or removing a record may change the whole outcome of any call.
- A request for batches that's wrong in several ways is refused for the first of these: the number of records, the batch size, the number of workers, the worker's number, and records that can't be shared out. A bad request is refused even if it has no records.

# Notes

## Open questions
None.

## Rules that must always hold
1. A shuffle loses nothing and repeats nothing. Nor do the workers' batches: taken in turn, worker 0 first in each step, they're exactly the seed's order.
2. One seed gives one outcome, at any thread count, on any machine and in later versions. The owner has made one exception, for where the last two steps' batches are cut, and README.md records it.
3. Chance is fair: every order is equally likely, and a weighted draw follows the weights. In any split, each record's chance of going to a part is that part's share. Plain splits that have the same counts are equally likely. A grouped split is as likely as the one that swaps two groups of one size that count under one category.
4. A plain split puts each record in exactly one part, and each category's count in each part is within one of its exact share. An exact share goes by the shares, and not by a part's actual size.
5. A record with zero weight is never sampled.
6. A sample has as many records as I asked for, and never has one twice.
7. A grouped split puts each record in exactly one part, and never breaks up a group.
8. In a grouped split, the records of the groups that count under a category are shared out with an error smaller than the largest of those groups. A group counts under the rarest category that it holds: the one with the fewest records in the whole list, or in a tie the one that appears first there.
9. Every worker gets the same number of batches, and none is empty or larger than the batch size. A request that can't meet this and rule 1 is refused.
10. Every step before the last two is full. The batches of the last two steps, or of the only one, differ in size by one at most, and the larger ones are taken first.
11. With two steps or more, no batch has fewer records than half the batch size, rounded down.

## Other rules
- A shuffle, a weighted sample, a plain split and a grouped split that are given the same seed are unrelated to each other.
- A larger weighted sample from the same seed and weights begins with the smaller one.
- Any positive weight can be drawn, however small. A weight of -0.0 counts as zero.
- Where an exact share isn't whole, the seed decides which way it's rounded, so that even a category's only record has each part's share as its chance of going there.
- Renaming the categories or the groups doesn't change a split, but reordering the records or the shares does.
- If a grouped split has the wrong number of groups, its refusal says so, whatever else is wrong too.
- A grouped split's time and memory don't grow with groups or categories multiplied by parts.
- A share of zero gives an empty part.
- Adding or removing a record may change the whole outcome.
- A request for batches that's wrong in several ways is refused for the first of these: the number of records, the batch size, the number of workers, the worker's number, and records that can't be shared out. A bad request is refused even if it has no records.

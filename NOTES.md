# Notes

## Open questions
- **May a split's outcomes change, to give it a better way of rounding?** The present way has two faults. It takes minutes with many categories and many parts: 86 s for 100,000 by 1,000, and over 100 s for 10,000 one-record categories in 10,000 parts. And it ties tiny categories together, so that some splits never happen. Both follow from which random choices it makes, so a cure would give old seeds new splits, against rule 2. We keep the outcomes, and README.md gives a way around each fault. The alternative is to round in a new way, in a new call or a new major version.
- **What is a category's "exact share" of a part?** We take it to be the category's size times the part's share, over the total of the shares. It could also mean the category's size times the part's actual size, over the number of records. We keep each part's size within one of its own exact share too, so by that second reading a count is off by less than two. It can be off by more than one, and we've seen 1.4.
- **Should the parts of a split be shuffled?** We keep each part in the input's order, since a caller can shuffle a part but can't undo a shuffle.
- **What if a sample asks for more records than can be drawn?** We refuse it, since a short sample could go unnoticed.

## Rules that must always hold
1. A shuffle loses nothing and repeats nothing.
2. One seed gives one outcome, at any thread count, on any machine and in later versions.
3. Chance is fair: every order is equally likely, and a weighted draw follows the weights. In a split, each record's chance of going to a part is that part's share, and splits that have the same counts are equally likely.
4. A split puts each record in exactly one part, and each category's count in each part is within one of its exact share.
5. A record with zero weight is never sampled.
6. A sample has as many records as I asked for, and never has one twice.

## Other rules
- A shuffle, a weighted sample and a split that are given the same seed are unrelated to each other.
- A larger weighted sample from the same seed and weights begins with the smaller one.
- Any positive weight can be drawn, however small. A weight of -0.0 counts as zero.
- Where an exact share isn't whole, the seed decides which way it's rounded, so that even a category's only record has each part's share as its chance of going there.
- Renaming the categories doesn't change a split, but reordering the records or the shares does.
- A share of zero gives an empty part.
- Adding or removing a record may change the whole outcome.

// A generic call is proved for the types that the project gives it. The other programs give it
// numbers and records, and these add text, as records, categories and groups.

import ./shuffle

pub fn shuffled_texts(texts: [Text], seed: u64) -> List<Text> { shuffle.shuffled(texts, seed) }

pub fn sample_of_texts(texts: [Text], count: Size, seed: u64) -> List<Text>
    fails shuffle.SampleError {
  shuffle.sample(texts, count, seed)
}

pub fn weighted_sample_of_texts(texts: [Text], weights: [F64], count: Size, seed: u64) -> List<Text>
    fails shuffle.SampleError {
  shuffle.weighted_sample(texts, weights, count, seed)
}

pub fn split_texts(texts: [Text], categories: [Text], shares: [Int], seed: u64) -> List<List<Text>>
    fails shuffle.SplitError {
  shuffle.split(texts, categories, shares, seed)
}

pub fn grouped_split_of_texts(
  texts: [Text],
  categories: [Text],
  groups: [Text],
  shares: [Int],
  seed: u64,
) -> List<List<Text>> fails shuffle.GroupedSplitError {
  shuffle.grouped_split(texts, categories, groups, shares, seed)
}

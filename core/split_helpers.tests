// Helpers for the tests of the modules that make splits.

import ./wheels { Group }

// With stripes this short, even a generated list has several.
pub type ShortStripe = Int where 1 <= it <= 10

// Returns each group's indexes. The groups are in the order that they first appear.
pub fn plain_members(groups: [Int]) -> List<List<Int>> {
  List.filled_by(groups.size, at => at).group_by(at => groups[at]).values()
}

// The rule for the category that a group counts under, with no stripes or labels. That's the one
// it holds that has the fewest records in the whole list, or in a tie the first to appear there.
pub fn plain_classify(categories: [Int], groups: [Int]) -> List<Group> {
  var sizes = Map<Int, Int>()
  for category in categories { sizes.increment(category) }
  plain_members(groups).map(members => {
    held = members.map(at => sizes.position(categories[at]) else panic("it was counted"))
    rarest = held.min_by(number => (sizes.value_at(number), number)) else panic("it has a record")
    Group { category: rarest, size: members.size }
  })
}

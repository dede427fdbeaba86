import ./split_helpers { ShortStripe, plain_classify }

fn classified(categories: [Int], groups: [Int], stripe_size: StripeSize) -> List<Group> {
  classes = classify(categories, groups, Census.of(groups, stripe_size), stripe_size)
  expect classes.category_count == Set.of(categories).size
  classes.groups
}

test "a tie goes to the category that's first in the whole list, and not in the group" {
  expect classified([9, 5, 5, 9], [0, 0, 1, 1], each(1, 2, 3, 4)).all(group => group.category == 0)
}

test "a category is rare by its records in the whole list, and not in the group" {
  expect classified([7, 7, 8, 8, 8], [0, 0, 0, 1, 1], each(1, 2, 5))
    == [Group { category: 0, size: 3 }, Group { category: 1, size: 2 }]
}

test "stripes of any size find what the plain rule does" (
  numbers: List<u8>,
  stripe_size: ShortStripe,
) {
  (categories, groups) = (numbers.map(it => Int(it % 5)), numbers.map(it => Int(it / 5 % 6)))
  expect classified(categories, groups, stripe_size) == plain_classify(categories, groups)
}

test "the groups' and the categories' labels can turn wide at different records" {
  categories = List.filled_by(100_000, at => at * 7919 % 70_000)
  groups = List.filled_by(100_000, at => if at % 9 == 0 { at % 1000 } else { at })
  expect classified(categories, groups, 90_000) == plain_classify(categories, groups)
}

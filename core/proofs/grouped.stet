// Terms and lemmas for proving that records follow their groups, and so keep their proportions.

part of grouped

// Whether the first records have the parts of their groups, which are numbered as in `names`.
spec fn have_followed<G: Key>(part_of: [Int], groups: [G], names: [G], group_parts: [Int]) -> Bool {
  part_of.size <= groups.size and every at, part in part_of {
    first_at(names, groups[at]) < names.size
      and group_parts.get(first_at(names, groups[at])) == part
  }
}

spec fn are_by_label(parts: [Int], labels: [Int], group_ranks: [Rank], group_parts: [Int]) -> Bool {
  parts.size <= labels.size and every at, part in parts {
    0 <= labels[at] < group_ranks.size and group_parts.get(group_ranks[labels[at]].number) == part
  }
}

// How many of the first `end` records are in those of the first `count` groups that are chosen.
spec fn count_chosen<G: Key>(groups: [G], names: [G], chosen: [Bool], count: Int, end: Int) -> Int {
  require 0 <= end <= groups.size

  range_list(0, end).count(
    at => first_at(names, groups[at]) < count and chosen.get(first_at(names, groups[at])) == true
  )
}

proof fn one_more_group<G: Key>(groups: [G], names: [G], chosen: [Bool], count: Int, end: Int) {
  require 0 <= end <= groups.size,
    0 <= count < names.size == chosen.size,
    names.all_distinct(name => name)
  claim count_chosen(groups, names, chosen, count + 1, end)
    == count_chosen(groups, names, chosen, count, end)
      + if chosen[count] { count_in(groups[..end], names[count]) } else { 0 }

  if end > 0 { one_more_group(groups, names, chosen, count, end - 1) }
}

// Counting the records of some groups is the same as adding up those groups' sizes.
proof fn count_by_groups<G: Key>(
  groups: [G],
  names: [G],
  chosen: [Bool],
  count: Int,
  size_at: fn(Int) -> Int,
) {
  require 0 <= count <= names.size == chosen.size, names.all_distinct(name => name)
  require every number, name in names {
    size_at(number) == if chosen[number] { count_in(groups, name) } else { 0 }
  }

  claim count_chosen(groups, names, chosen, count, groups.size) == range_list(0, count).sum(size_at)

  if count > 0 {
    count_by_groups(groups, names, chosen, count - 1, size_at)
    one_more_group(groups, names, chosen, count - 1, groups.size)
  }
}

spec fn size_in_part(sizes: [Size], group_parts: [Int], part: Int, number: Int) -> Int {
  if group_parts.get(number) == part { sizes.get(number) else 0 } else { 0 }
}

spec fn size_of_part(sizes: [Size], group_parts: [Int], part: Int, count: Int) -> Int {
  range_list(0, count).sum(number => size_in_part(sizes, group_parts, part, number))
}

proof fn sizes_add_up<G: Key>(
  part_of: [Int],
  groups: [G],
  names: [G],
  sizes: [Size],
  group_parts: [Int],
  part: Int,
) {
  require part_of.size == groups.size, have_followed(part_of, groups, names, group_parts)
  require names.size == sizes.size == group_parts.size, names.all_distinct(name => name)
  require every number, name in names { sizes[number] == count_in(groups, name) }
  claim part_of.count_of(part) == size_of_part(sizes, group_parts, part, group_parts.size)

  chosen = group_parts.map(own => own == part)
  count_by_groups(
    groups,
    names,
    chosen,
    names.size,
    number => size_in_part(sizes, group_parts, part, number),
  )
  prove every end in 0..=groups.size {
    count_chosen(groups, names, chosen, names.size, end) == part_of[..end].count_of(part)
  }
}

// Whether the groups are rightly classified, and all records have followed theirs.
spec fn is_drawn<K: Key, G: Key>(
  part_of: [Int],
  categories: [K],
  groups: [G],
  names: [K],
  group_names: [G],
  classified: [Group],
  group_parts: [Int],
) -> Bool {
  part_of.size == groups.size == categories.size
    and group_parts.size == classified.size
    and group_names.all_distinct(name => name)
    and have_followed(part_of, groups, group_names, group_parts)
    and are_classified(classified, group_names, names, categories, groups)
}

proof fn counts_agree<K: Key, G: Key>(
  part_of: [Int],
  categories: [K],
  groups: [G],
  names: [K],
  group_names: [G],
  classified: [Group],
  group_parts: [Int],
  name: K,
  part: Int,
) {
  require is_drawn(part_of, categories, groups, names, group_names, classified, group_parts)

  spec under = indexes_under(categories, groups, name)
  spec category = first_at(names, name)
  claim under.size == records_under(classified, category)
  claim under.count(at => part_of.get(at) == part)
    == records_going(classified, group_parts, category, part, classified.size)

  prove every at, group in groups {
    first_at(group_names, group) < classified.size
      and is_under(categories, groups, at, name)
        == (classified[first_at(group_names, group)].category == category)
  }

  all_under = classified.map(group => group.category == category)
  count_by_groups(
    groups,
    group_names,
    all_under,
    classified.size,
    number => size_under(classified, category, number),
  )
  sizes_under(classified, category, classified.size)
  prove under.size == count_chosen(groups, group_names, all_under, classified.size, groups.size)

  in_part = range_list(0, classified.size)
    .map(number => classified[number].category == category and group_parts[number] == part)
  count_by_groups(
    groups,
    group_names,
    in_part,
    classified.size,
    number => going(classified, group_parts, category, part, number),
  )
}

spec fn size_under(classified: [Group], category: Int, number: Int) -> Int {
  if classified.get(number) is some(group) and group.category == category { group.size } else { 0 }
}

proof fn sizes_under(classified: [Group], category: Int, count: Int) {
  require 0 <= count <= classified.size
  claim records_under(classified[..count], category)
    == range_list(0, count).sum(number => size_under(classified, category, number))
}

proof fn part_is_close<K: Key, G: Key>(
  part_of: [Int],
  categories: [K],
  groups: [G],
  names: [K],
  group_names: [G],
  classified: [Group],
  group_parts: [Int],
  shares: [Int],
  name: K,
  part: Int,
) {
  spec under = indexes_under(categories, groups, name)

  require is_drawn(part_of, categories, groups, names, group_names, classified, group_parts)
  require is_shared_out(classified, group_parts, shares), 0 <= part < shares.size, under.size > 0

  claim any group in groups {
    counts_under(categories, groups, group, name)
      and is_within(
        count_in(groups, group),
        under.count(at => part_of.get(at) == part),
        under.size,
        shares[part],
        shares.sum(),
      )
  }

  counts_agree(part_of, categories, groups, names, group_names, classified, group_parts, name, part)
  category = first_at(names, name)
  prove any group in classified { group.category == category }
}

proof fn proportions_are_kept<K: Key, G: Key>(
  part_of: [Int],
  categories: [K],
  groups: [G],
  names: [K],
  group_names: [G],
  classified: [Group],
  group_parts: [Int],
  shares: [Int],
) {
  require is_drawn(part_of, categories, groups, names, group_names, classified, group_parts)
  require is_shared_out(classified, group_parts, shares)
  claim is_within_a_group(part_of, categories, groups, shares)

  prove every name in categories {
    every part, share in shares {
      under = indexes_under(categories, groups, name)
      under.size == 0 or any group in groups {
        counts_under(categories, groups, group, name)
          and is_within(
            count_in(groups, group),
            under.count(at => part_of.get(at) == part),
            under.size,
            share,
            shares.sum(),
          )
      }
    }
  } by {
    if indexes_under(categories, groups, name).size > 0 {
      part_is_close(
        part_of, categories, groups, names, group_names, classified, group_parts, shares, name,
        part,
      )
    }
  }
}

proof fn has_own_indexes(part_of: [Int], part: Int, end: Int) {
  require 0 <= end <= part_of.size
  claim every index in having(range_list(0, end), part_of[..end], part) {
    part_of.get(index) == part
  }

  if end > 0 { has_own_indexes(part_of, part, end - 1) }
}

pub proof fn share_no_group<G: Key>(lists: [[Int]], groups: [G], part_of: [Int]) {
  require are_parts(lists, range_list(0, groups.size), part_of),
    keeps_groups(part_of, groups, lists.size)
  claim every later, part in lists {
    every earlier in lists[..later] {
      every index in part { earlier.all(other => groups.get(other) != groups.get(index)) }
    }
  }

  prove every part, list in lists {
    every index in list { part_of.get(index) == part }
  } by {
    has_own_indexes(part_of, part, groups.size)
  }
}

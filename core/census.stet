// Finds a split's categories, counts them, and labels each record so that it's only looked up once.
// Categories are numbered as they first appear, so nothing depends on their names, types or hashes.

import parallel

// A stripe numbers and counts its categories with a u32.
pub type StripeSize = Int where 1 <= it < 1 << 32

// Records are labeled this many at a time.
const piece_size = 1024

// Each record's category, by its number within the stripe. The first records' labels are narrow,
// and if the stripe comes to have too many categories for those, the rest are wide.
pub data Labels { narrow: List<u16> = [], wide: List<u32> = [] }

// Where a stripe's records of one category come among all of that category's.
pub data Rank { category: Size, earlier: Size }

// `ranks` has one for each label of each stripe, and `sizes` one for each category.
pub data Census { labels: List<Labels>, ranks: List<List<Rank>>, sizes: List<Size> }

// Each stripe has to learn the categories for itself, so there are fewer if those seem to be many.
pub fn stripe_size_for<K: Key + Copy>(categories: [K]) -> StripeSize {
  least = 1 << 16
  if categories.size <= 16 * least { return least }

  stripes = if Set.of(categories[..8192]).size > 2048 { 16 } else { 64 }
  categories.size.ceil_div(stripes).clamp(least, (1 << 32) - 1)
}

pub fn Census.of<K: Key + Copy>(categories: [K], stripe_size: StripeSize) -> Census {
  stripe_count = categories.size.ceil_div(stripe_size)
  var labels = List.filled(stripe_count, Labels {})
  var counts = List.filled(stripe_count, Map<K, u32>())
  parallel.each_index(stripe_count, stripe => {
    counts[stripe] = tally(categories.chunk_up_to(stripe, stripe_size), edit labels[stripe])
  })

  (sizes, ranks) = merge(counts)
  Census { labels, ranks, sizes }
}

// Returns each category's count. A record's label is its category's position in that map, so one
// cache line gives both.
fn tally<K: Key + Copy>(categories: [K], edit labels: Labels) -> Map<K, u32> {
  var counts = Map<K, u32>(), buffer = [u32(0); piece_size], labeled = 0
  for piece in categories.chunks(piece_size) {
    edit found = buffer[..piece.size]
    var at = 0
    while at < piece.size {
      at += label_known(edit counts, piece[at..], edit found[at..])
      if at < piece.size { counts[piece[at]] = 0 }
    }

    if counts.size <= 1 << 16 {
      if labels.narrow.is_empty() { labels.narrow.reserve_exact(categories.size) }
      for label in found { labels.narrow.push(u16(label)) }
    } else {
      if labels.wide.is_empty() { labels.wide.reserve_exact(categories.size - labeled) }
      labels.wide.extend(found)
    }

    labeled += piece.size
  }

  counts
}

// Labels and counts records up to the first of a new category, and returns how many it did. The
// loop is much shorter for never growing the map.
fn label_known<K: Key + Copy>(
  edit counts: Map<K, u32>,
  categories: [K],
  edit labels: [u32],
) -> Size {
  require labels.size == categories.size

  for at, category in categories {
    label = counts.position(category) else return at
    counts.value_at(label) += 1
    labels[at] = u32(label)
  }

  categories.size
}

// Returns each category's size, and each label's rank.
fn merge<K: Key + Copy>(stripes: [Map<K, u32>]) -> (List<Size>, List<List<Rank>>) {
  first = stripes.first() else return ([], [])

  // The first stripe has usually seen most categories, and all threads can look those up at once.
  unseen = first.size
  var ranks = parallel.map(stripes, counts => {
    counts.map((category, _) => Rank { category: first.position(category) else unseen, earlier: 0 })
  })

  var sizes = List<Size>.filled(first.size, 0), later = Map<K, ()>()
  for stripe, counts in stripes {
    for label, edit rank in ranks[stripe] {
      if rank.category == unseen {
        rank.category += later.position_or_insert(counts.key_at(label), ())
      }

      if rank.category == sizes.size { sizes.push(0) }
      rank.earlier = sizes[rank.category]
      sizes[rank.category] += counts.value_at(label)
    }
  }

  (sizes, ranks)
}

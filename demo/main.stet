// Prepares the data for an experiment on wildlife photos. It prints the same on every machine.

import shuffle

const seed = 2027

type Animal = deer | fox | lynx

data Photo { id: Int, animal: Animal, sharpness: F64 }

// One photo in 100 is of a lynx, and one in 7 is too blurred to use.
fn make_photo(id: Int) -> Photo {
  animal: Animal = if id % 100 == 0 { :lynx } else if id % 4 == 1 { :fox } else { :deer }
  Photo { id, animal, sharpness: F64(id % 7) }
}

fn describe(photos: [Photo]) -> Text {
  Animal.all.map(kind => "{photos.count(photo => photo.animal == kind)} {kind.name}").join(", ")
}

fn ids(photos: [Photo]) -> List<Int> { photos.map(photo => photo.id) }

fn main() {
  photos = List.filled_by(100_000, make_photo)

  // Even the rare lynx is divided 80, 10 and 10.
  parts = shuffle.split(photos, photos.map(photo => photo.animal), [80, 10, 10], seed)
  for at, name in ["training", "validation", "test"] {
    Console.print("{name}: {describe(parts[at])}")
  }

  // Each epoch has its own seed, so any one of them can be repeated by itself.
  for epoch in 1..=2 {
    training = shuffle.shuffled(parts[0], seed + u64(epoch))
    Console.print("epoch {epoch} starts with {ids(training[..4])}")
  }

  // Sharper photos are likelier to be drawn, and those with a sharpness of 0 never are.
  to_check = shuffle.weighted_sample(photos, photos.map(photo => photo.sharpness), 4, seed)
  Console.print("check by hand: {ids(to_check)}")
}

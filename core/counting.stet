// Terms and lemmas for proving that no record is lost or repeated. None of this is compiled.

pub spec fn joined<T: Exact>(lists: [[T]]) -> [T] { lists.flat_map(list => list) }

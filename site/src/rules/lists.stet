// Listing each key once, and why a sum that's split by those keys loses nothing.
pub fn once_each<T: Key + Owned + Copy>(items: [T]) -> List<T> {
  claim every item: T {
    result.count(found => found == item) == if items.has(item) { 1 } else { 0 }
  }

  var kept = List<T>()
  for next in items {
    if not kept.has(next) { kept.push(next) }
  }

  kept
}

// Each key's part is the sum of the items that have that key. The parts then add up to the whole,
// if every item that's worth anything has its key listed once.
pub proof fn parts_add_up<T: Exact, K: Exact + Equal>(
  items: [T],
  value: fn(T) -> Int,
  key_of: fn(T) -> K,
  keys: [K],
  part: fn(K) -> Int,
) {
  require every key in keys {
    part(key) == items.sum(item => if key_of(item) == key { value(item) } else { 0 })
  }

  require every item in items {
    value(item) == 0 or keys.count(key => key == key_of(item)) == 1
  }

  claim keys.sum(part) == items.sum(value)

  each_time_listed(items, value, key_of, keys, part)
}

// An item counts once for each time that its key is listed.
proof fn each_time_listed<T: Exact, K: Exact + Equal>(
  items: [T],
  value: fn(T) -> Int,
  key_of: fn(T) -> K,
  keys: [K],
  part: fn(K) -> Int,
) {
  require every key in keys {
    part(key) == items.sum(item => if key_of(item) == key { value(item) } else { 0 })
  }

  claim keys.sum(part) == items.sum(item => keys.count(key => key == key_of(item)) * value(item))

  if keys.size > 0 { each_time_listed(items, value, key_of, keys[1..], part) }
}

// A quicker test of whether a set has a key, for removals.

// Removing just one vehicle asks this of every traveler and jam, and hashing would double its time.
internal fn is_among<T: Key>(key: T, keys: Set<T>) -> Bool {
  claim result == keys.has(key)

  if keys.size == 1 { keys.key_at(0) == key } else { keys.has(key) }
}

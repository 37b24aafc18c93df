// A list that's saved as one text for each item, under keys such as "shelf/7". Saving one item then
// can't undo another, or write over one that can't be read.

pub data Numbered { number: Int, text: Text }

pub fn key(prefix: Str, number: Int) -> Text { "{prefix}{number}" }

// Returns none for any key that isn't one of this list's.
pub fn number_in(stored_key: Str, prefix: Str) -> Int? {
  number = try stored_key.strip_prefix(prefix)?.to_int()
  if key(prefix, number) == stored_key { number } else { none }
}

// It's 0 for an empty list, so numbers count up from 1.
pub fn highest(items: [Numbered]) -> Int {
  claim result >= 0 and every item in items { item.number <= result }
  claim result == 0 or any item in items { item.number == result }

  max(items.map(item => item.number).max() else 0, 0)
}

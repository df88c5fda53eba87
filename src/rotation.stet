// Finds where to start a circular list so that it reads as another, in linear time.

// Returns the least shift from `least` up to the size that turns `items` into `wanted`.
pub fn find_shift<T: Equal + Copy + Owned>(items: [T], wanted: [T], least: Size = 0) -> Size? {
  require least <= items.size
  claim terminates
  claim if result is some(shift) {
    least <= shift <= items.size and rotated(items, shift) == wanted
  }

  claim every other in least..=items.size {
    if rotated(items, other) == wanted { result is some(shift) and shift <= other }
  }

  if items.size != wanted.size { return none }
  twice_round = items[least..] + items
  prove every shift in least..=items.size {
    (rotated(items, shift) == wanted)
      == overlaps(twice_round, shift - least + items.size, wanted, wanted.size)
  }

  least + (try find_end(twice_round, wanted)) - wanted.size
}

// The list, with its first `shift` items moved to its end.
pub spec fn rotated<T: Exact>(items: [T], shift: Int) -> [T] {
  require 0 <= shift <= items.size

  items[shift..] + items[..shift]
}

// Returns where the pattern's first occurrence ends, by the Knuth-Morris-Pratt search.
fn find_end<T: Equal>(text: [T], pattern: [T]) -> Size? {
  claim if result is some(end) { overlaps(text, end, pattern, pattern.size) }
  claim every other in 0..=text.size {
    if overlaps(text, other, pattern, pattern.size) { result is some(end) and end <= other }
  }

  borders = borders_of(pattern)
  var matched: Size = 0
  for at in 0..text.size {
    // No longer start of the pattern ends here, so no occurrence can be passed over.
    invariant is_longest(text, at, pattern, matched)

    if matched == pattern.size { return at }
    matched = advance(text, at, pattern, matched, borders)
  }

  if matched == pattern.size { text.size } else { none }
}

// Item i is how much of the pattern still matches once a match of i + 1 items is given up.
fn borders_of<T: Equal>(pattern: [T]) -> List<Size> {
  claim result.size == pattern.size and are_borders(pattern, result)

  if pattern.is_empty() { return [] }
  rest = pattern[1..]
  var borders: List<Size> = [0]
  for at in 0..rest.size {
    borders.push(advance(rest, at, pattern, borders[at], borders))
  }

  borders
}

// Given how much of the pattern matches before text[at], returns how much does after it.
fn advance<T: Equal>(text: [T], at: Size, pattern: [T], matched: Size, borders: [Size]) -> Size {
  proved require at < text.size and matched < pattern.size and matched <= borders.size
  proved require is_longest(text, at, pattern, matched) and are_borders(pattern, borders)
  claim is_longest(text, at + 1, pattern, result)

  prove every longer in 1..=at + 1 {
    if overlaps(text, at + 1, pattern, longer) { overlaps(text, at, pattern, longer - 1) }
  }

  var size = matched
  while size > 0 and pattern[size] != text[at] {
    invariant size <= matched and overlaps(text, at, pattern, size)

    // Every longer match has been ruled out.
    invariant every longer in size + 2..=at + 1 { not overlaps(text, at + 1, pattern, longer) }
    decreases size

    prove every shorter in 1..=size {
      if overlaps(text, at + 1, pattern, shorter) {
        overlaps(pattern[1..], size - 1, pattern, shorter - 1)
      }
    }

    size = borders[size - 1]
  }

  if pattern[size] == text[at] { size + 1 } else { 0 }
}

// The `size` items of the text before `end` are the pattern's first.
spec fn overlaps<T: Equal>(text: [T], end: Int, pattern: [T], size: Int) -> Bool {
  0 <= size <= end <= text.size
    and size <= pattern.size
    and text[end - size..end] == pattern[..size]
}

spec fn is_longest<T: Equal>(text: [T], end: Int, pattern: [T], size: Int) -> Bool {
  overlaps(text, end, pattern, size)
    and every longer in size + 1..=end { not overlaps(text, end, pattern, longer) }
}

spec fn are_borders<T: Equal>(pattern: [T], borders: [Size]) -> Bool {
  borders.size <= pattern.size
    and every end, border in borders { is_longest(pattern[1..], end, pattern, border) }
}

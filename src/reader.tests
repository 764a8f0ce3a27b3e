// What a reader does with numbered pages, whether they're a draft's or a set's. The plain models
// use this, so it shares no code with the server.

// Takes pages out of a copy, puts the new ones in, and collates it.
pub fn swap_in<T: Equal + Copy>(
  held: [T],
  remove: [Text],
  insert: [T],
  order: [Text],
  number_of: fn(T) -> Text,
) -> List<T> {
  var binder = Map.of(held, page => (number_of(page), page))
  for number in remove {
    expect binder.has(number)
    _ = binder.swap_remove(number)
  }

  for page in insert {
    is_new = not binder.has(number_of(page)) and not held.has(page)
    expect is_new
    binder[number_of(page)] = page
  }

  expect binder.size == order.size
  order.map(number => binder[number])
}

// Sums up a swap, as in "-12 +12 +12A".
pub fn describe_swap(remove: [Text], insert: [Text]) -> Text {
  (remove.map(number => "-{number}") + insert.map(number => "+{number}")).join(" ")
}

// A page's or a scene's number without its letters.
pub fn digits(number: Str) -> Text {
  number.char_list().filter(c => c.is_digit()).map(c => "{c}").join("")
}

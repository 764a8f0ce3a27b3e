// The numbers of pages and scenes.

// A locked page, or a lettered page that takes its overflow. 12A has a `spill` of 1.
pub data PageNumber { locked: Size, spill: Size }
pub PageNumber is Ordered

pub fn PageNumber.label(self) -> Text { "{@locked}{letters(@spill)}" }

// Counts "", A, B … Z, AA, AB and so on.
fn letters(count: Size) -> Text {
  var text = "", left = count
  while left > 0 {
    text.insert(0, "{Char('A' + u8((left - 1) % 26))}")
    left = (left - 1) / 26
  }

  text
}

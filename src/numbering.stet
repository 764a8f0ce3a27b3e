// The numbers of pages, scenes and sets.

// A locked page, or a lettered page that takes its overflow. 12A has a `spill` of 1.
pub data PageNumber { locked: Size, spill: Size }
pub PageNumber is Ordered

pub fn PageNumber.label(self) -> Text { "{@locked}{letters(@spill)}" }

pub fn labels(numbers: [PageNumber]) -> List<Text> { numbers.map(number => number.label()) }

// Returns a number for a new scene between two others, of which one may be missing. After scene 12
// come 12A and 12B. Where that would be out of order, the letter goes in front of the next scene's
// number, so A1 is before 1, and A12A is between 12 and 12A.
pub fn new_scene_number(previous: Text?, next: Text?, used: Set<Text>) -> Text {
  claim not used.has(result)

  digits = digits_of(previous else (next else panic("a script has no scenes")))
  var count = 1
  loop {
    number = if next is some(later) and digits_of(later) == digits {
      "{letters(count)}{later}"
    } else {
      "{digits}{letters(count)}"
    }

    if not used.has(number) { return number }
    count += 1
  }
}

const capitals = ascii_set_where(c => c is 'A'..='Z')

fn digits_of(number: Str) -> Str { number.trim_chars(capitals) }

// Counts "", A, B … Z, AA, AB and so on.
fn letters(count: Size) -> Text {
  var text = "", left = count
  while left > 0 {
    text.insert(0, "{Char('A' + u8((left - 1) % 26))}")
    left = (left - 1) / 26
  }

  text
}

// Sets count from 0, in the order that they're released.
pub type SetNumber = Int where it >= 0

const colours: List<Text> = [
  "White", "Blue", "Pink", "Yellow", "Green", "Goldenrod", "Buff", "Salmon", "Cherry",
]

// After Cherry the colours come round again, as "2nd White" and so on.
pub fn colour_of(set: SetNumber) -> Text {
  (colour, round) = (colours[set % colours.size], set / colours.size + 1)
  if round == 1 { colour } else { "{round}{ordinal_suffix(round)} {colour}" }
}

fn ordinal_suffix(count: Int) -> Str {
  if count % 100 is 11..=13 { return "th" }
  match count % 10 {
    1 => "st"
    2 => "nd"
    3 => "rd"
    else => "th"
  }
}

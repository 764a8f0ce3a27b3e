test "lettered pages run from A to Z, and then from AA" {
  spills: List<Size> = [0, 1, 2, 26, 27, 52, 53, 702, 703]
  expect spills.map(spill => PageNumber { locked: 12, spill }.label()).join(" ")
    == "12 12A 12B 12Z 12AA 12AZ 12BA 12ZZ 12AAA"
}

test "no two lettered pages have the same label" {
  expect Set.of(List.filled_by(5_000, spill => letters(spill))).size == 5_000
}

// Starts from scenes 1 and 2, and adds a scene at each of these positions in turn.
fn numbers_after(positions: [Size]) -> Text {
  var numbers: List<Text> = ["1", "2"]
  for at in positions {
    numbers.insert(at, new_scene_number(numbers.get(at - 1), numbers.get(at), Set.of(numbers)))
  }

  numbers.join(" ")
}

expect numbers_after([1, 2, 4]) == "1 1A 1B 2 2A"
expect numbers_after([0, 1, 0]) == "AA1 A1 B1 1 2"
expect numbers_after([1, 1, 2]) == "1 A1A B1A 1A 2"
expect numbers_after([1, 2, 2]) == "1 1A A1B 1B 2"

test "sets go through nine colours, and then through them again" {
  expect List.filled_by(11, set => colour_of(set)).join(", ")
    == "White, Blue, Pink, Yellow, Green, Goldenrod, Buff, Salmon, Cherry, 2nd White, 2nd Blue"
  expect [18, 27, 90, 99, 108, 180, 189].map(set => colour_of(set)).join(", ")
    == "3rd White, 4th White, 11th White, 12th White, 13th White, 21st White, 22nd White"
  expect colour_of(199) == "23rd Blue"
}

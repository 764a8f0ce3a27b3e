test "lettered pages run from A to Z, and then from AA" {
  spills: List<Size> = [0, 1, 2, 26, 27, 52, 53, 702, 703]
  expect spills.map(spill => PageNumber { locked: 12, spill }.label()).join(" ")
    == "12 12A 12B 12Z 12AA 12AZ 12BA 12ZZ 12AAA"
}

test "no two lettered pages have the same label" {
  expect Set.of(List.filled_by(5_000, spill => letters(spill))).size == 5_000
}

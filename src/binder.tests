// Prints one locked page, with a sheet for each text.
fn printing(page: Size, texts: [Str]) -> Printed {
  var printed = Printed()
  printed[page] = texts.map(text => {
    var lines = List<Line>()
    lines.push(Line { text })
    lines
  })

  printed
}

fn describe(swap: Swap) -> Text {
  removed = swap.remove.map(number => "-{number.label()}")
  (removed + swap.insert.map((number, _) => "+{number.label()}")).join(" ")
}

test "a lettered page that comes and goes is only removed from the copies that have it" {
  var binder = Binder {}
  binder.issue(printing(12, ["a"]), 0)
  binder.issue(printing(12, ["a", "b"]), 1)
  expect describe(binder.swap_for(0)) == "+12A"

  binder.issue(printing(12, ["a"]), 2)
  expect describe(binder.swap_for(0)) == ""
  expect describe(binder.swap_for(1)) == "-12A"

  binder.issue(printing(12, ["c", "b"]), 3)
  expect describe(binder.swap_for(1)) == "-12 -12A +12 +12A"
  expect describe(binder.swap_for(2)) == "-12 +12 +12A"
  expect describe(binder.swap_for(3)) == ""
}

import ./reader { describe_swap }

// Prints one locked page, with a sheet for each text.
fn printing(page: Size, texts: [Str]) -> Printed {
  var printed = Printed()
  printed[page] = texts.map(text => {
    var lines = List<Line>()
    lines.push(Line { text })
    lines
  })

  printed
}

fn Binder.describe_swap_for(self, held: Revision) -> Text {
  swap = @swap_for(held)
  describe_swap(swap.labels_to_remove(), swap.labels_to_insert())
}

test "a lettered page that comes and goes is only removed from the copies that have it" {
  var binder = Binder {}
  binder.file(printing(12, ["a"]), 0)
  binder.file(printing(12, ["a", "b"]), 1)
  expect binder.describe_swap_for(0) == "+12A"

  binder.file(printing(12, ["a"]), 2)
  expect binder.describe_swap_for(0) == ""
  expect binder.describe_swap_for(1) == "-12A"

  binder.file(printing(12, ["c", "b"]), 3)
  expect binder.describe_swap_for(1) == "-12 -12A +12 +12A"
  expect binder.describe_swap_for(2) == "-12 +12 +12A"
  expect binder.describe_swap_for(3) == ""
}

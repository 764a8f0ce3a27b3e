import ./samples { action }

test "each kind of paragraph has its own margins" {
  speech = Content {
    kind: :dialogue,
    speaker: "MARA",
    parenthetical: "quietly",
    text: "The tide turns at six, and we won't be here to see it.",
  }

  expect lines_of(speech) == [
    "                      MARA",
    "                (quietly)",
    "          The tide turns at six, and we won't",
    "          be here to see it.",
  ]

  expect lines_of(action("She   waits.")) == ["She waits."]
  expect lines_of(Content { kind: :transition, text: "CUT TO:" }) == ["CUT TO:".pad_start(60)]
}

test "a word that's wider than the page is split, by the columns that it takes" {
  expect lines_of(action("A".repeat(61))) == ["A".repeat(60), "A"]
  expect lines_of(action("潮".repeat(31))) == ["潮".repeat(30), "潮"]
}

test "letters that join into one character stay on the page too" {
  expect lines_of(action("\u{1100}".repeat(31))) == ["\u{1100}".repeat(30), "\u{1100}"]
}

test "a paragraph is refused if it can't be printed" {
  sent = each(
    `{"kind":"action","text":" "}`,
    `{"kind":"action","text":"\u00a0"}`,
    `{"kind":"action","text":"two\nlines"}`,
    `{"kind":"action","text":"a new\fpage"}`,
    `{"kind":"action","speaker":"MARA","text":"Hello."}`,
    `{"kind":"dialogue","text":"Hello."}`,
  )

  expect json.try_decode<Content>(sent) is none
}

test "a text may have any character but a control, a line break or an override of direction" {
  for code in 0..=0x10_ffff {
    c = Char.of(u32(code)) else continue
    is_control = code is 0..=0x1f | 0x7f..=0x9f | 0x2028..=0x202e | 0x2066..=0x2069

    // The library holds bytes that aren't UTF-8 in these.
    is_raw_byte = code is 0x10_fe80..=0x10_feff
    expect is_printable("a{c}") == not (is_control or is_raw_byte)
  }
}

test "wrapping loses no text and stays on the page" (text: Words, copies: u8) {
  long = text.repeat(copies + 1)
  lines = wrap(long, indent: 10, width: 35)
  expect not lines.is_empty() and lines.all(line => unicode.display_width(line) <= 45)
  expect lines.join("").replace(" ", "") == long.replace(" ", "")
}

// These join their neighbors, or take more or less than one column.
const awkward: List<Text> = [
  "a",
  " ",
  "潮",
  "\u{301}",
  "\u{600}",
  "\u{915}",
  "\u{93f}",
  "\u{94d}",
  "\u{1100}",
  "\u{1161}",
  "\u{200d}",
  "\u{2764}",
  "\u{fe0f}",
  "\u{ff9e}",
  "\u{1f1e6}",
  "\u{1f3fb}",
  "\u{1f468}",
]

test "wrapping loses no text and stays on the page, however its characters join" {
  first = each(awkward)
  for second in awkward {
    for third in awkward {
      long = "{first}{second}{third}".repeat(40) + " {first}{second}{third.repeat(80)}"
      lines = wrap(long, indent: 10, width: 35)
      expect lines.all(line => unicode.display_width(line) <= 45)
      expect lines.join("").replace(" ", "") == long.replace(" ", "")
    }
  }
}

test "a direction mark is kept, and takes neither a column nor a line of its own" {
  mark = each("\u{200e}", "\u{200f}", "\u{61c}")
  pieces: List<Text> = [mark, " ", "a", "b".repeat(58), "c".repeat(60)]
  var texts: List<Text> = [""]
  for _ in 0..5 {
    texts = texts.flat_map(text => pieces.map(piece => text + piece))
  }

  for text in texts {
    plain = text.replace(mark, "")
    expect is_printable(text) != plain.is_blank()
    if plain.is_blank() { continue }

    lines = lines_of(action(text))
    bare = lines.map(line => line.replace(mark, ""))
    expect lines.join("").replace(" ", "") == text.replace(" ", "")
    expect bare.all(line => not line.is_blank() and line.size <= page_columns)

    // Marks that stand alone are a word, and the space beside a word does take a column.
    if text.words().all(word => word.replace(mark, "") != "") {
      expect bare == lines_of(action(plain))
    }
  }
}

// Returns an action with one full row for each letter.
fn rows_of_letters(letters: Str) -> Content {
  action(letters.char_list().map(letter => "{letter}".repeat(page_columns)).join(" "))
}

// Rewrites a paragraph once for each draft, and returns its rows' marks.
fn marks_after(drafts: [Str]) -> List<Int> {
  var current = List<Row>()
  for revision, draft in drafts { current = rows(rows_of_letters(draft), current, revision) }
  current.map(row => row.changed_in)
}

expect marks_after(["abc"]) == [0, 0, 0]
expect marks_after(["abc", "axc"]) == [0, 1, 0]
expect marks_after(["abc", "axc", "axcd"]) == [0, 1, 0, 2]
expect marks_after(["abc", "axc", "abc"]) == [0, 2, 0]
expect marks_after(["abc", "ac"]) == [0, 1]
expect marks_after(["abc", "ab"]) == [0, 1]

test "any rewrite that shows is marked, and so is each new row" (first: Content, second: Content) {
  before = rows(first, [], 0)
  after = rows(second, before, 1)
  expect after.any(row => row.changed_in == 1) == (lines_of(first) != lines_of(second))
  expect after.all(row => row.changed_in == 1 or before.has(row))
}

// Returns the marks of a rewrite of the rows "a" and "b", by a diff that may be wrong.
fn marks_by_diff(texts: List<Text>, changes: [diff.ItemChange]) -> List<Int> {
  before = [Row { text: "a", changed_in: 0 }, Row { text: "b", changed_in: 0 }]
  marked(texts, before, changes, 1).map(row => row.changed_in)
}

test "a wrong diff can't hide a change" {
  expect marks_by_diff(["a", "x"], [:same(0, 0), :same(1, 1)]) == [0, 1]
  expect marks_by_diff(["a", "a"], [:same(0, 0), :same(0, 1)]) == [0, 1]
  expect marks_by_diff(["b", "a"], [:same(0, 1), :same(1, 0)]) == [1, 0]
  expect marks_by_diff(["a"], [:same(0, 0)]) == [1]
}

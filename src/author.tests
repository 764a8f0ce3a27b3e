// Makes up text of every kind, and revises it as a writer might.
import random { Rng }
import ./script { NewScene, Passage }
import ./typeset { Content, Kind }

pub type Author { pub rng: Rng, words_made: Int = 0 }

pub fn Author.new(seed: u32) -> Author { Author { rng: random.new(seed) } }

// Every word is different, and fits on the narrowest line.
fn Author.words(edit self, count: Size) -> List<Text> {
  List.filled_by(count, _ => {
    @words_made += 1
    @words_made.zero_pad(1 + @rng.below(26))
  })
}

// Most paragraphs are short, but some are longer than a page.
pub fn Author.content(edit self, is_heading: Bool) -> Content {
  longest = if is_heading { 8 } else if @rng.below(5) == 0 { 220 } else { 20 }
  @dress(@words(1 + @rng.below(longest)).join(" "), is_heading)
}

fn Author.dress(edit self, text: Str, is_heading: Bool) -> Content {
  kind: Kind = if is_heading {
    :heading
  } else {
    [Kind.action, :dialogue, :transition][@rng.below(3)]
  }

  if kind is not :dialogue { return Content { kind, text } }

  speech = Content { kind, speaker: ["MARA", "JON"][@rng.below(2)], text }
  how = @words(@rng.below(3))
  if how.is_empty() { speech } else { Content { ..speech, parenthetical: how.join(" ") } }
}

pub fn Author.passages(edit self, fewest: Size, most: Size) -> List<Passage> {
  List.filled_by(fewest + @rng.below(most - fewest + 1), _ => Passage(@content(is_heading: false)))
}

pub fn Author.scene(edit self, most_paragraphs: Size) -> NewScene {
  NewScene { heading: @content(is_heading: true).text, paragraphs: @passages(0, most_paragraphs) }
}

// Drops and adds a few words, or none, and sometimes changes the paragraph's kind or its speaker.
pub fn Author.revise(edit self, content: Content) -> Content {
  var words = content.text.words().map(word => copy word)
  for _ in 0..@rng.below(4) {
    from = @rng.below(words.size + 1)
    to = min(from + @rng.below(6), words.size)
    revised = words[..from] + @words(@rng.below(2) * @rng.below(6)) + words[to..]
    if not revised.is_empty() { words = revised }
  }

  text = words.join(" ")
  if @rng.below(6) == 0 {
    @dress(text, content.kind is :heading)
  } else {
    Content { ..content, text }
  }
}

// Scripts and paragraphs for the other tests.
import ./script { NewScene, Passage, Script }
import ./typeset

// Returns an action that fills this many lines with one letter.
pub fn action(letter: Str, height: Size) -> Passage {
  text = List.filled(height, letter.repeat(typeset.page_columns)).join(" ")
  typeset.Content { kind: :action, text }
}

// Locks a script whose scenes have actions of these heights.
pub fn locked(scenes: [List<Size>]) -> Script {
  script.lock(scenes.map(heights => NewScene {
    heading: "INT. HUT - DAY",
    paragraphs: heights.map(height => action("a", height)),
  }))
}

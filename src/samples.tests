// Paragraphs, changes and scripts for the other tests.
import ./merge { AddScene, Change, Cut, Insert, OmitScene, Rewrite }
import ./script { NewScene, Passage, Script }
import ./typeset { Content }

pub fn heading(text: Str) -> Content { Content { kind: :heading, text } }

pub fn speech(text: Str) -> Passage { Content { kind: :dialogue, speaker: "MARA", text } }

pub fn action(text: Str) -> Passage { Content { kind: :action, text } }

// Returns an action that fills this many lines with one letter.
pub fn block(letter: Str, height: Size) -> Passage {
  action(List.filled(height, letter.repeat(typeset.page_columns)).join(" "))
}

pub fn rewriting(paragraph: Size, content: Content) -> Change {
  :rewrite(Rewrite { paragraph, content })
}

pub fn inserting(after: Size, paragraphs: List<Passage>) -> Change {
  :insert(Insert { after, paragraphs })
}

pub fn cutting(paragraph: Size) -> Change { :cut(Cut { paragraph }) }

pub fn adding_scene(after: Str, text: Str = "EXT. PIER", paragraphs: List<Passage> = []) -> Change {
  :add_scene(AddScene { after, scene: NewScene { heading: text, paragraphs } })
}

pub fn omitting(scene: Str) -> Change { :omit_scene(OmitScene { scene }) }

// Locks a script whose scenes have actions of these heights.
pub fn locked(scenes: [List<Size>]) -> Script {
  script.lock(scenes.map(heights => NewScene {
    heading: "INT. HUT - DAY",
    paragraphs: heights.map(height => block("a", height)),
  }))
}

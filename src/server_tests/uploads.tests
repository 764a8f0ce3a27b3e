// Sample scripts, each as the body of a `POST /scripts`.
import json
import ../samples { action, block, speech }
import ../script { NewScene, Passage }

pub fn of(scenes: List<NewScene>, title: Str = "Tide") -> Text {
  json.object().put("title", title).put("scenes", scenes).finish()
}

// Its heading is paragraph 0.
pub fn one_scene(paragraphs: List<Passage> = [action("One.")]) -> Text {
  of([NewScene { heading: "INT. HUT - DAY", paragraphs }])
}

// Each has a heading and an action: paragraphs 0 and 1, and then 2 and 3. They take a line each,
// apart from paragraph 1.
pub fn two_scenes(first_height: Size = 1) -> Text {
  of([
    NewScene { heading: "INT. HUT - DAY", paragraphs: [block("a", first_height)] },
    NewScene { heading: "EXT. SHORE - NIGHT", paragraphs: [action("Waves.")] },
  ])
}

// Scene 1 fills page 1, with paragraphs 0 to 3, of which 1 and 2 are speeches. Scene 2 is on page
// 2, with paragraphs 4 and 5. `name` is in the title and on each page, so that a leak can be seen.
pub fn two_pages(name: Str = "cora") -> Text {
  hut = NewScene {
    heading: "INT. HUT - DAY",
    paragraphs: [speech("Is that {name}?"), speech("Come in."), block("a", 47)],
  }

  shore = NewScene { heading: "EXT. SHORE - NIGHT", paragraphs: [speech("Goodbye, {name}.")] }
  of([hut, shore], "{name}'s Tide")
}

// Three scenes that each fill a page. Their last lines are paragraphs 2, 5 and 8.
pub fn three_pages(title: Str = "Tide") -> Text {
  scenes = ["One.", "Two.", "Three."].map(text => NewScene {
    heading: "INT. HUT - DAY",
    paragraphs: [block("a", 51), action(text)],
  })

  of(scenes, title)
}

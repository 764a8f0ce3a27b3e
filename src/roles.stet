// What each job on a production may do. Everyone on the crew can read the script's sets.
import json { Json }
import ./merge { Change }

pub type Role = coordinator | writer | assistant_director | crew
pub Role is Json

pub type Action =
  | change_text
  | change_scenes
  | see_clashes
  | settle_clashes
  | manage_crew
  | release_sets
  | see_drafts
  | see_omitted_words
  | rename

pub table may(role: Role, action: Action) -> Bool {
  :coordinator        | _ => true
  :writer             | :change_text or :see_clashes or :see_drafts or :see_omitted_words => true
  :assistant_director | :change_scenes or :see_clashes or :see_drafts or :see_omitted_words => true
  _                   | _ => false
}

pub fn needed_for(change: Change) -> Action {
  match change {
    :rewrite(_) | :insert(_) | :cut(_) => :change_text
    :add_scene(_) | :omit_scene(_) => :change_scenes
  }
}

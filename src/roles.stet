// What each job on a production may do. Everyone on the crew can read the script.
import json { Json }

pub type Role = coordinator | writer | assistant_director | crew
pub Role is Json

pub type Action = manage_crew

pub table may(role: Role, action: Action) -> Bool {
  :coordinator | _ => true
  _            | _ => false
}

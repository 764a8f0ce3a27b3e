// What turns one copy of a script into a later one.
import ./numbering { PageNumber }

// A reader takes out the sheets in `remove`, and then puts in those in `insert`. T is a sheet of
// the draft (`binder.Page`) or of a set (`release.Sheet`).
pub data Swap<T> { remove: Set<PageNumber> = Set(), insert: Map<PageNumber, T> = Map() }

pub fn Swap.is_empty(self) -> Bool { @remove.is_empty() and @insert.is_empty() }

pub fn Swap.labels_to_remove(self) -> List<Text> { numbering.labels(@remove.keys()) }

pub fn Swap.labels_to_insert(self) -> List<Text> { numbering.labels(@insert.keys()) }

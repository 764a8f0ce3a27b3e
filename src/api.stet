// The inputs and refusals that several routes share.
import error
import server/http
import ./typeset { Revision }

// The most items that one reply may list.
pub type ListLimit = Int where 1 <= it <= 200
pub const default_limit: ListLimit = 50

// How pages are sent.
pub type Format = json | text

// The query for a whole copy, of the draft or of a set.
pub data CopyQuery is http.Query { format: Format = :json }

// Refuses a request that names a revision after the latest.
pub fn check_reached(revision: Revision, latest: Revision) {
  if revision > latest {
    fail error.new(422, "the latest revision is {latest}", code: "unknown_revision")
  }
}

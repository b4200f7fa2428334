// Who may see what. Handlers look inside rows only through these functions, and don't test the
// caller themselves.
import server/http
import server/private_rows { Private, Reader }
import ./state { Exercise }

// Who is asking. The field is private, so that handlers can't read a row themselves.
pub check Viewer { reader: Reader }

pub fn viewer_for(caller: http.SignedIn<Text>) -> Viewer {
  claim result.reader.owner == caller.id

  Viewer { reader: private_rows.read_as(caller.id) }
}

// The whole exercise, with its faults, which only its instructor gets.
pub fn read_exercise(viewer: Viewer, stored: Private<Exercise>) -> Exercise? {
  claim if result is not none { stored.owner == viewer.reader.owner }

  stored.read(viewer.reader)
}

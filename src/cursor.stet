// Keeps a cursor at its place in a text, as operations change the text or move it.

part of op

// A place in the text at a path, which has `position` characters before it.
pub data Cursor { at: Path, position: Size }

// Returns where a cursor is after this operation, or none if its text is deleted or overwritten. It
// goes where a character typed at it, with priority, would go.
pub fn Op.follow_cursor(self, cursor: Cursor) -> Cursor? {
  if cursor.position > max_index { return none }

  at = try @follow(cursor.at)
  match self {
    :set(same, _) if same == at => none
    :splice(same, splice) if same == at => {
      Cursor { at, position: splice.position_after(cursor.position, is_ahead: true) }
    }
    else => Cursor { at, position: cursor.position }
  }
}

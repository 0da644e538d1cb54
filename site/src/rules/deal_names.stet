// The names that a form or an import gives a deal.
//
// Older data can have names that match and yet were saved apart. So a name that isn't edited stays
// exactly as it was saved, and is never refused.
import ./deal { Deal }
import ./names { is_same_name, name_key, tidy }

pub const clash = "Another deal has that name."

// In a field, any change is an edit.
pub fn from_field(typed: Str, seen: Str) -> Text {
  if typed == seen { seen } else { tidy(typed) }
}

// In a sheet, a change of spaces isn't. This is the saved name, if the cell leaves it unedited.
pub fn kept_by_cell(cell: Str, saved: Text?) -> Text? {
  name = try saved
  if cell == name or tidy(cell) == tidy(name) { name } else { none }
}

// The position of an entered deal whose name would be another's, once they're all on the board.
pub fn find_clash(entered: [Deal], board: [Deal]) -> Size? {
  saved = Map.of(board, deal => (deal.id, deal.name))
  var respelled = List<Size>(), renamed = List<Size>()
  for at, deal in entered {
    match saved.get(deal.id) {
      some(name) if name == deal.name => {}
      some(name) if is_same_name(name, deal.name) => respelled.push(at)
      else => renamed.push(at)
    }
  }

  // The deal to blame is one that takes a name, and not one that respells its own.
  edited = respelled + renamed
  if edited.is_empty() { return none }
  edited_ids = Set.of(edited.map(at => entered[at].id))
  kept = board.filter(deal => not edited_ids.has(deal.id))
  var taken = Set.of(kept.map(deal => name_key(deal.name)))
  for at in edited {
    if not taken.add(name_key(entered[at].name)) { return at }
  }

  none
}

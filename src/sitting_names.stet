// What the sittings are called. Each has the name that was typed for it, which may be empty.
import unicode
import ./spelling

// The plan's own sitting.
pub const resit = "Resit"

pub fn heading(typed: [Text], sitting: Size) -> Text {
  if typed[sitting].is_empty() { usual(sitting) } else { typed[sitting] }
}

fn usual(sitting: Size) -> Text { "Sitting {sitting + 1}" }

// A name for each sitting that no other has. A typed name gets its sitting's number if it could be
// taken for another's, or for the planned one where that's shown too.
pub fn distinct(typed: [Text], is_beside_resit: Bool) -> List<Text> {
  var names = List.filled_by(typed.size, at => heading(typed, at))

  // Numbering one "WAEC" can make it clash with a sitting that was named "WAEC (Sitting 2)".
  loop {
    var keys = names.map(name => spelling.key(name))
    if is_beside_resit { keys.push(spelling.key(resit)) }

    var is_settled = true
    for at, name in typed {
      if names[at] == name and keys.count(key => key == keys[at]) > 1 {
        names[at] = "{name} ({usual(at)})"
        is_settled = false
      }
    }

    if is_settled { return names }
  }
}

// The columns that the longest of these takes on the screen.
pub fn width(names: [Text]) -> Int {
  names.map(name => unicode.display_width(name)).max() else panic("there's always a sitting")
}

// Gives three sittings every mix of awkward names, and reads what Plan and the pages call them.
import ./desk { Desk, down, left }

// Each sitting has one subject, and the resit has the fourth. Open needs all of them. Closed can
// use only the first, so its gaps name the other two.
const file = """
  university: U
  subjects: Art, Music, French, Hausa
  faculty: F
  course: Open
  sittings: 4
  C6: 4 of any subject
  course: Closed
  sittings: 1
  C6: Art
  C6: Music
  C6: French
  """

// Names that a reader would take for the same have the same `look`.
data Name { typed: Text, look: Text }

const names: List<Name> = [
  Name { typed: "", look: "" },
  Name { typed: "WAEC 26", look: "waec 26" },
  Name { typed: "wa\u{ad}ec\u{a0}26", look: "waec 26" },
  Name { typed: "Sitting 1", look: "sitting 1" },
  Name { typed: "SITTING\u{2003}3", look: "sitting 3" },
  Name { typed: "Resit", look: "resit" },
  Name { typed: "re\u{ad}sit", look: "resit" },
]

fn with_open_picked(typed: [Text]) -> Desk {
  keys = "1r{typed[0]}\r+{down}2r{typed[1]}\r+{down}{down}3r{typed[2]}\r"
  var desk = Desk.with_file(file, keys, (340, 24))  // Nothing scrolls, and no plan wraps.
  desk.pick("Open")
  desk
}

// What NOTES.md says that each sitting is called.
fn expected(chosen: [Name], is_from_plan: Bool) -> List<Text> {
  looks = List.filled_by(3, at => {
    if chosen[at].look.is_empty() { "sitting {at + 1}" } else { chosen[at].look }
  })

  List.filled_by(3, at => {
    is_shared = looks.count(look => look == looks[at]) > 1
    if chosen[at].typed.is_empty() {
      "Sitting {at + 1}"
    } else if is_shared or (is_from_plan and looks[at] == "resit") {
      "{chosen[at].typed} (Sitting {at + 1})"
    } else {
      chosen[at].typed
    }
  })
}

// Both of these read the page as one line, since a long name wraps in its column.
fn check_column(edit desk: Desk, called: [Text]) {
  page = desk.open("Open").replace("\n", " ")
  desk.press(left)
  for at, grade in ["A1 Art", "B2 Music", "B3 French"] {
    expect page.contains("{grade} {called[at]} ✓") or page.contains("{grade} {called[at]} ✗")
  }
}

fn check_reasons(edit desk: Desk, called: [Text]) {
  page = desk.open("Closed").replace("\n", " ")
  desk.press(left)
  expect page.contains("Music is from {called[1]}, which")
  expect page.contains("French is from {called[2]}, which")
}

test "Plan and every page number just the typed names that are shared" {
  set_time_limit(120s)
  chosen = [each(names), each(names), each(names)]
  var desk = with_open_picked(chosen.map(name => name.typed))
  check_column(edit desk, expected(chosen, false))
  check_reasons(edit desk, expected(chosen, false))
  desk.go_to(:plan)
  expect desk.text().contains("presents {expected(chosen, true).join(", ")} and Resit\n")
  check_column(edit desk, expected(chosen, true))

  // With Art ruled out, no plan opens Closed, so its page from Plan has gaps too.
  desk.pick("Closed")
  desk.go_to(:plan)
  desk.press("x")
  check_reasons(edit desk, expected(chosen, true))
}

// Some of these look like another name with its number, and one shows nothing.
const impostors: List<Text> = [
  "",
  "\u{ad}",
  "Sitting 2",
  "Resit",
  "resit (sitting 1)",
  "Resit (Sitting 1) (Sitting 2)",
  "Sitting 2 (Sitting 3)",
]

test "whatever they're named, no two certificates in a plan look alike" {
  var desk = with_open_picked([each(impostors), each(impostors), each(impostors)])
  desk.go_to(:plan)
  text = desk.text().replace("\u{ad}", "").lower_ascii()
  (_, some(presented)) = text.cut_text("presents ") else panic("there's a plan")
  listed = presented.lines()[0].replace(" and ", ",")
  called = listed.split(',').map(name => name.trim())
  expect called.size == 4 and Set.of(called).size == 4 and not called.has("")
}

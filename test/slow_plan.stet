// While a plan is worked out, the built program has to answer each key within a second.
import random
import ./adviser { ctrl_c, down, shift_tab, up }
import ./odd_courses { easy_plan, waiting_for_nine, with_pick, working }

fn ctrl_c_quits() {
  var adviser = waiting_for_nine()
  adviser.quit(ctrl_c, 130, limit: 1s)
}

fn grades_can_be_typed() {
  var adviser = waiting_for_nine()
  adviser.press("\t", "[Results]", limit: 1s)
  adviser.press("3", "English Language B3", limit: 1s)
  adviser.press(shift_tab, working, limit: 1s)
  adviser.quit("qy", 0, limit: 1s)
}

fn the_plan_appears_by_itself() {
  var adviser = with_pick("Eight", 3)
  adviser.press("\t\t", "[Plan]", limit: 1s)
  adviser.press("", "English Language new needs E8 Mathematics new needs D7", limit: 120s)
  adviser.press("", "Literature in English new needs A1 Picked courses")
}

fn a_plan_that_is_left_does_not_hold_up_the_next() {
  var adviser = with_pick("Nine", 2)
  adviser.press("\t\t{shift_tab}{shift_tab}p{up}p\t\t", easy_plan, limit: 1s)
}

// The grades make Easy and Wide eligible, so they're listed first.
fn choosing_among_many_sittings_holds_nothing_up() {
  var rng = random.new(1), grades = ""
  for _ in 0..20 {
    var keys = List.filled_by(26, at => if at < 4 { "{rng.between(1, 8)}" } else { "{down}" })
    rng.shuffle(edit keys)
    grades += keys.join("") + "+"
  }

  var adviser = with_pick("Wide", 2, grades)
  adviser.press("\t\t", "[Plan]", limit: 1s)
  adviser.press("", "eligible with", limit: 120s)
  adviser.press("{down}\t", "[Results]", limit: 1s)
}

// The keys pass through Plan again and again, with other grades and picks, as fast as a paste.
fn keys_that_are_typed_ahead_are_answered_in_time() {
  choices: List<Text> = [
    "\t\t\t\t",
    "\t9{shift_tab}",
    "{shift_tab}{shift_tab}pp\t\t",
    "\r",
    "x",
    down,
  ]
  var rng = random.new(1), adviser = waiting_for_nine()
  for size in 1..=12 {
    keys = List.filled_by(size, _ => choices[rng.below(choices.size)])
    adviser.press("\t9{shift_tab}{keys.join("")}q", "Quit?", limit: 1s)
    adviser.press("n", "q quit", limit: 1s)
    adviser.press("", working, limit: 0s)
    adviser.wait(Duration.from_ms(rng.below(1500)))
  }
}

fn main() {
  ctrl_c_quits()
  grades_can_be_typed()
  the_plan_appears_by_itself()
  a_plan_that_is_left_does_not_hold_up_the_next()
  choosing_among_many_sittings_holds_nothing_up()
  keys_that_are_typed_ahead_are_answered_in_time()
}

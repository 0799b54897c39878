// While a plan is worked out, the built program has to answer each key within a second.
import ./adviser { back_tab, up }
import ./odd_courses { easy_plan, waiting_for_nine, with_pick, working }

fn ctrl_c_quits() {
  var adviser = waiting_for_nine()
  adviser.quit("\x03", 130, limit: 1s)
}

fn grades_can_be_typed() {
  var adviser = waiting_for_nine()
  adviser.press("\t", "[Results]", limit: 1s)
  adviser.press("3", "English Language B3", limit: 1s)
  adviser.press(back_tab, working, limit: 1s)
  adviser.quit("qy", 0, limit: 1s)
}

fn the_plan_appears_by_itself() {
  var adviser = with_pick("Eight", 3)
  adviser.press("\t\t", "[Plan]", limit: 1s)
  adviser.press("", "English Language new needs E8 Mathematics new needs D7", limit: 120s)
  adviser.press("", "Literature in English new needs A1 Picked courses")
}

fn a_plan_that_is_left_does_not_hold_up_the_next() {
  var adviser = with_pick("Nine", 2)
  adviser.press("\t\t{back_tab}{back_tab}p{up}p\t\t", easy_plan, limit: 1s)
}

fn main() {
  ctrl_c_quits()
  grades_can_be_typed()
  the_plan_appears_by_itself()
  a_plan_that_is_left_does_not_hold_up_the_next()
}

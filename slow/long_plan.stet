// Waits out the slowest plan, which takes too long for the gate. README.md says how to run this.
import /test/adviser { shift_tab, up }
import /test/odd_courses { easy_plan, waiting_for_nine, with_pick }

const nine_needs: List<Text> = [
  "English Language new needs E8",
  "Mathematics new needs E8",
  "Physics new needs D7",
  "Chemistry new needs C6",
  "Biology new needs C5",
  "Economics new needs C4",
  "Government new needs B3",
  "Literature in English new needs B2",
  "Civic Education new needs A1",
]

fn main() {
  var patient = waiting_for_nine()
  var hasty = with_pick("Nine", 2)
  hasty.press("\t\t{shift_tab}{shift_tab}p{up}p\t\t", easy_plan, limit: 1s)
  patient.press("", nine_needs.join(" "), limit: 10m)
  hasty.wait(1m)
  hasty.press("", easy_plan, limit: 0s)
}

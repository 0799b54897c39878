// Types into the built program, and checks what it draws.
//
// Keep this to starting, a key or two, speed and quitting. Test whole screens with a ui.Session.
import ./adviser { Adviser, down, sample }

fn main() {
  var adviser = Adviser.new(sample)
  adviser.press("", "Confluence University")
  adviser.press("31467\t\t\r", "opens 10 with C6")

  // The slowest plan that a search found has a credit in each subject, each in its own sitting.
  var keys = "\t\tny"
  for subject in 0..26 { keys += "{down.repeat(subject)}6+" }

  // It picks History and International Studies, Theatre Arts and Biology Education.
  keys += "\to{down.repeat(6)}p{down.repeat(2)}p{down.repeat(2)}p"
  adviser.press(keys, "★ Biology Education")
  adviser.press("\t\t", "other courses would open", limit: 1s)
  adviser.quit("qy", 0)
}

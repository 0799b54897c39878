stet 55 sha384:26ddffcae810c9e652173bd82c143449b901fbec22662ef3d37be99e9c436ea6b13803723d2f2c6d0cbd96cded67af8a

// All that this program may access. If its code needs more, stet check says what to add.
limits src/main.stet
  may read $1
  // A sitting's heading may not say which certificate it is. Pages and Plan use its caption.
  only src/results_screen, src/dialogs may use src/sittings.Sittings.heading
  // A plan can take minutes, so no key may wait for one to be made.
  only src/planner may use src/plan.Plan.new, src/plan.Answer.new

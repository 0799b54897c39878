part of app

// Typing any grades, and then taking as many back, leaves the results and the cursor as they were.
// Nothing calls this. It's here to be proved, since a claim can't make calls that edit.
pub fn type_and_take_back(edit app: App, grades: [Grade]) {
  claim app.advice.results == (old app).advice.results
  claim app.sitting == (old app).sitting, app.row == (old app).row
  claim app.run == (old app).run

  [first, ..] = grades else return
  app.enter_grade(first)
  type_and_take_back(edit app, grades[1..])
  app.take_back_grade()
}

part of editing

// Typing any grades, and then taking as many back, leaves the results and the cursor as they were.
// Nothing calls this. It's here to be proved, since a claim can't make calls that edit.
pub fn type_and_take_back(edit app: App, grades: [Grade]) {
  claim app.advice.results == (old app).advice.results
  claim app.results_table == (old app).results_table

  [first, ..] = grades else return
  enter_grade(edit app, first)
  type_and_take_back(edit app, grades[1..])
  take_back_grade(edit app)
}

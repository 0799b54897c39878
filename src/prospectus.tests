// Invents a small university, and writes its requirements file in any way that README.md allows.
// It works out what the file means as it goes, and calls none of the program's functions.
import random { Rng }
import unicode
import ./grade { Grade }
import ./model
import ./university { Course, Faculty, Requirement, Subject, University }

// `key` is the word before the colon, in lower case. A comment or a blank line has none.
pub data Line { key: Text = "", text: Text }

pub data Prospectus { lines: List<Line>, university: University }

pub fn text_of(lines: [Line]) -> Text { lines.map(line => line.text).join("\n") }

// There are as many as the model knows. Some look like a count, and one begins with another.
const subject_names: List<Text> = ["Physics", "Physics II", "History of Art", "Yorùbá", "3D Design"]

// A subject or a group.
data Name { text: Text, subjects: List<Subject> }

data Writer {
  rng: Rng,
  lines: List<Line> = [],
  names: List<Name> = [],
  university: University = University {},
}

pub fn invent(seed: u64) -> Prospectus {
  var writer = Writer { rng: random.new(seed) }
  writer.university.name = "Ọ̀yọ́ Polytechnic"
  writer.write("university", "Ọ̀yọ́ Polytechnic")
  writer.add_subjects()
  for _ in 0..writer.rng.between(1, 3) { writer.add_faculty() }
  writer.add_other_names()
  Prospectus { lines: writer.lines, university: writer.university }
}

fn Writer.add_subjects(edit self) {
  var names = subject_names
  @rng.shuffle(edit names)
  for on_one_line in names.chunks(@rng.between(1, 5)) {
    for name in on_one_line {
      @names.push(Name { text: name, subjects: [@university.subjects.size] })
      @university.subjects.push(name)
    }

    @write("subjects", on_one_line.join(@padded(",")))
    @add_groups()
  }
}

// The lines go above the first faculty, in any order of subjects, and a subject may have several.
fn Writer.add_other_names(edit self) {
  first = @lines.find_where(line => line.key == "faculty") else panic("there's always a faculty")
  faculties = @lines.split_off(first)
  while @rng.below(3) > 0 {
    subject = @rng.below(@university.subjects.size)
    own = @university.subjects[subject]
    var added = List<Text>()
    for _ in 0..@rng.between(1, 2) {
      edit others = @university.other_names.get_or_insert(subject, [])
      added.push("Old {own} {others.size + 1}")
      others.extend(added.last_items(1))
    }

    @write("also", @any_case(own) + @padded("=") + added.join(@padded(",")))
  }

  @lines.append(faculties)
}

// A group may hold earlier groups, and may be defined anywhere, even in the middle of a course.
fn Writer.add_groups(edit self) {
  while @rng.below(4) == 0 {
    members = @some_names()
    text = "Group of {@names.size}"
    @write("group", text + @padded("=") + @spelled(members))
    @names.push(Name { text, subjects: meaning(members) })
  }
}

fn Writer.add_faculty(edit self) {
  var faculty = Faculty { name: "Faculty {Char(u8('A' + @university.faculties.size))}" }
  @write("faculty", faculty.name)
  for number in 1..=@rng.between(1, 4) {
    faculty.courses.push(@university.courses.size)
    @add_course("Studies: part {number}")  // Other faculties have courses of the same name.
  }

  @university.faculties.push(faculty)
}

fn Writer.add_course(edit self, name: Str) {
  var course = Course { name, max_sittings: @rng.between(1, 3), requirements: [] }
  @write("course", name)
  line_count = @rng.between(1, 3)
  limit_at = @rng.between(0, line_count)
  for at in 0..=line_count {
    if at == limit_at { @write("sittings", "{course.max_sittings}") }
    if at < line_count { @add_requirements(edit course) }
    if @rng.below(4) == 0 { @add_groups() }
  }

  @university.courses.push(course)
}

// Adds one line, unless it would leave a course that nobody could qualify for.
fn Writer.add_requirements(edit self, edit course: Course) {
  var names = @some_names()
  if @rng.below(8) == 0 {
    names.push(Name { text: "any subject", subjects: model.all_subjects })
  }

  @rng.shuffle(edit names)
  requirement = Requirement {
    subjects: meaning(names),
    minimum: Grade.all[@rng.below(8)],
    wording: names.map(name => name.text).join(" or "),
  }

  count = if @rng.below(3) == 0 { @rng.between(1, requirement.subjects.size) } else { 1 }
  longer = Course { ..course, requirements: course.requirements + List.filled(count, requirement) }
  perfect = model.all_subjects.map(subject => model.got(0, subject, :a1))
  if longer.requirements.size > perfect.size or model.fewest_gaps(longer, perfect) > 0 { return }

  prefix = if count > 1 or @rng.below(4) == 0 { "{count} {@any_case("of")} " } else { "" }
  @write(requirement.minimum.name, prefix + @spelled(names))
  course = longer
}

// They may repeat or overlap.
fn Writer.some_names(edit self) -> List<Name> {
  List.filled_by(@rng.between(1, 3), _ => @names[@rng.below(@names.size)])
}

fn meaning(names: [Name]) -> List<Subject> {
  var subjects = List<Subject>()
  for name in names {
    for subject in name.subjects { _ = subjects.push_unique(subject) }
  }

  subjects
}

fn Writer.spelled(edit self, names: [Name]) -> Text {
  names.map(name => @any_case(name.text)).join(@padded(","))
}

fn Writer.write(edit self, key: Str, value: Str) {
  if @rng.below(6) == 0 {
    @lines.push(Line { text: @padded(@one_of(["", "#", "# C6: Physics", "#sittings: 9"])) })
  }

  text = @padded(@any_case(key)) + ":" + @padded(value) + @one_of(["", "\r"])
  @lines.push(Line { key, text })
}

fn Writer.any_case(edit self, text: Str) -> Text {
  @one_of([text, unicode.upper(text), unicode.lower(text)])
}

fn Writer.padded(edit self, text: Str) -> Text {
  spaces: List<Text> = ["", " ", "   ", "\t", "\u{a0}"]
  @one_of(spaces) + text + @one_of(spaces)
}

fn Writer.one_of(edit self, choices: [Text]) -> Text { choices[@rng.below(choices.size)] }

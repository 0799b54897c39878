// Reads a university's requirements. README.md describes the format.
//
// It's strict, since a misspelled subject or a lost line would change who's eligible.
import unicode
import ./grade { Grade }
import ./matching
import ./spelling
import ./university { Course, Faculty, Requirement, SittingLimit, Subject, University }

pub data Mistake { line: Int, message: Text }

const any_subject = "any subject"

type Kind = subject | group | other_name

// What a name stands for, which is one subject or a group of them.
type Term { name: Text, kind: Kind, subjects: List<Subject> }

// A course whose lines are still being read.
type Draft {
  name: Text,
  line: Int,
  max_sittings: SittingLimit? = none,
  requirements: List<Requirement> = [],
}

type Reader {
  university: University = University {},
  terms: Map<Text, Term>,  // by `spelling.key`
  line: Int = 0,
  faculty_line: Int = 0,
  course_keys: Set<Text> = Set(),  // in the current faculty
  draft: Draft? = none,
}

pub fn parse(text: Str) -> University {
  var reader = Reader {
    terms: Map.of_pairs([(any_subject, Term { name: any_subject, kind: :group, subjects: [] })]),
  }

  for index, line in text.lines() {
    reader.line = index + 1
    if has_line_break(unicode.trim(spelling.visible(line))) {
      fail reader.mistake("there's an unusual line break inside this line")
    }

    content = spelling.tidy(line)
    if not content.is_empty() and not content.starts_with("#") { reader.read_line(content) }
  }

  reader.end_faculty()
  reader.line = max(reader.line, 1)
  if reader.university.name.is_empty() { fail reader.mistake("there's no `university:` line") }
  if reader.university.courses.is_empty() { fail reader.mistake("there are no courses") }
  reader.university
}

// An editor may start a new line at any of these. What follows one would then look like a line of
// its own, but be read as the rest of a comment or a name.
fn has_line_break(line: Str) -> Bool {
  line.chars.any(char => char is '\r' | '\u{b}' | '\u{c}' | '\u{85}' | '\u{2028}' | '\u{2029}')
}

fn Reader.mistake(self, message: Str) -> Mistake { Mistake { line: @line, message } }

fn Reader.read_line(edit self, content: Str) {
  (before, some(after)) = content.cut(':') else fail @mistake("expected a line like `course: Law`")
  key = unicode.trim(before)
  value = unicode.trim(after)
  if value.is_empty() { fail @mistake("there's nothing after `{key}:`") }

  match key.lower_ascii() {
    "university" => @name_university(value)
    "subjects" => @add_subjects(value)
    "group" => @add_group(value)
    "also" => @add_other_names(value)
    "faculty" => @start_faculty(value)
    "course" => @start_course(value)
    "sittings" => @limit_sittings(value)
    else => {
      minimum = Grade.from_name(key.lower_ascii()) else fail @mistake(
        "`{key}` isn't a grade, or one of "
          + "university, subjects, group, also, faculty, course and sittings"
      )
      @add_requirements(minimum, value)
    }
  }
}

fn Reader.name_university(edit self, name: Str) {
  if not @university.name.is_empty() { fail @mistake("the university is already named") }
  @university.name = name
}

fn Reader.add_subjects(edit self, names: Str) {
  // Otherwise "any subject" would mean different things in different places.
  if not @university.faculties.is_empty() { fail @mistake("subjects go before the first faculty") }

  for name in names.split(',') {
    subject = @university.subjects.size
    @define(unicode.trim(name), :subject, [subject])
    @university.subjects.push(unicode.trim(name))
    edit everything = @terms.get(any_subject) else panic("it's defined from the start")
    everything.subjects.push(subject)
  }
}

fn Reader.add_group(edit self, definition: Str) {
  (name, some(members)) = definition.cut('=')
    else fail @mistake("expected a line like `group: Sciences = Physics, Chemistry`")
  terms = @look_up(members)
  if terms.any(term => term.name == any_subject) {
    fail @mistake("a group can't hold `{any_subject}`")
  }

  @define(unicode.trim(name), :group, subjects_in(terms))
}

fn Reader.add_other_names(edit self, definition: Str) {
  if not @university.faculties.is_empty() {
    fail @mistake("other names go before the first faculty")
  }

  (left, some(names)) = definition.cut('=')
    else fail @mistake("expected a line like `also: Mathematics = General Mathematics`")
  terms = @look_up(left)
  if terms.size > 1 or terms[0].kind is not :subject {
    fail @mistake("`{unicode.trim(left)}` isn't one subject, so it can't have other names")
  }

  subject = terms[0].subjects[0]
  for name in names.split(',') {
    @define(unicode.trim(name), :other_name, [subject])
    @university.other_names.get_or_insert(subject, []).push(unicode.trim(name))
  }
}

fn Reader.define(edit self, name: Str, kind: Kind, subjects: [Subject]) {
  if name.is_empty() { fail @mistake("a name is missing") }
  if name.has(',') { fail @mistake("a name can't have a comma") }
  if split_count(name) is not none {
    fail @mistake("`{name}` would be read as a count, so it can't be a name")
  }

  key = spelling.key(name)
  if @terms.get(key) is some(taken) {
    meaning = if taken.kind is :other_name {
      "another name for `{@university.subjects[taken.subjects[0]]}`"
    } else {
      "a subject or a group"
    }

    fail @mistake("`{name}` is already {meaning}")
  }

  @terms[key] = Term { name, kind, subjects }
}

fn Reader.look_up(self, names: Str) -> List<Term> {
  var terms = List<Term>()
  for typed in names.split(',') {
    name = unicode.trim(typed)
    if name.is_empty() { fail @mistake("a name is missing") }
    term = @terms.get(spelling.key(name))
      else fail @mistake("`{name}` isn't a subject or a group that's listed above")
    if term.kind is :other_name {
      own = @university.subjects[term.subjects[0]]
      fail @mistake("`{name}` is another name, so write the university's, which is `{own}`")
    }

    terms.push(term)
  }

  terms
}

fn subjects_in(terms: [Term]) -> List<Subject> {
  Set.of(terms.flat_map(term => term.subjects)).keys()
}

fn Reader.start_faculty(edit self, name: Str) {
  @end_faculty()
  key = spelling.key(name)
  if @university.faculties.any(faculty => spelling.key(faculty.name) == key) {
    fail @mistake("`{name}` is already a faculty")
  }

  @university.faculties.push(Faculty { name })
  @faculty_line = @line
  @course_keys = Set()
}

fn Reader.end_faculty(edit self) {
  @end_course()
  if @university.faculties.last() is some(faculty) and faculty.courses.is_empty() {
    fail Mistake { line: @faculty_line, message: "`{faculty.name}` has no courses" }
  }
}

fn Reader.start_course(edit self, name: Str) {
  @end_course()
  if @university.faculties.is_empty() { fail @mistake("a course needs a `faculty:` line above it") }
  if not @course_keys.add(spelling.key(name)) {
    fail @mistake("`{name}` is already a course in this faculty")
  }

  @draft = Draft { name, line: @line }
}

fn Reader.end_course(edit self) {
  Draft { name, line, max_sittings, requirements } = @draft.take() else return
  limit = max_sittings else fail Mistake { line, message: "`{name}` has no `sittings:` line" }
  if requirements.is_empty() {
    fail Mistake { line, message: "`{name}` has no requirements" }
  }

  if matching.largest_matching(requirements.map(requirement => requirement.subjects)).has(none) {
    fail Mistake {
      line,
      message: "nobody could qualify for `{name}` without using a subject twice",
    }
  }

  @university.faculties[@university.faculties.size - 1].courses.push(@university.courses.size)
  @university.courses.push(Course { name, max_sittings: limit, requirements })
}

fn Reader.limit_sittings(edit self, value: Str) {
  if @draft?.max_sittings is not none {
    fail @mistake("this course already has a `sittings:` line")
  }

  number = value.to_int() else fail @mistake("the sittings have to be a whole number")
  limit = SittingLimit.of(number) else fail @mistake("a course has to allow at least 1 sitting")
  edit draft = @draft else fail @mistake("`sittings:` needs a `course:` line above it")
  draft.max_sittings = limit
}

// Reads "Physics, Chemistry", which asks for one of them, or "2 of Physics, Chemistry, Biology".
fn Reader.add_requirements(edit self, minimum: Grade, value: Str) {
  if minimum is :f9 { fail @mistake("F9 is a fail, so it can't be required") }
  (count, names) = split_count(value) else (1, value)
  terms = @look_up(names)
  subjects = subjects_in(terms)
  if not (1 <= count <= subjects.size) {
    fail @mistake("can't choose {count} of {subjects.size.with_noun("subject", "subjects")}")
  }

  wording = terms.map(term => term.name).join(" or ")
  edit draft = @draft else fail @mistake("a requirement needs a `course:` line above it")
  draft.requirements.grow_by(count, Requirement { subjects, minimum, wording })
}

// Splits "2 of Physics, Chemistry" into the number and the names.
fn split_count(value: Str) -> (Int, Str)? {
  lower = value.lower_ascii()
  (number, some(names)) = lower.cut_text(" of ") else return none
  (try number.trim().to_int(), value.last_bytes(names.size))
}

// The applicant's sittings, and what each is called. There are three words for that:
// - Its *typed name* is what the adviser gave it, and is empty until then.
// - Its *heading*, on Results, is the typed name or else "Sitting 2". Two sittings may share one.
// - Its *caption*, on Plan and the pages, is the heading with a number if that's needed to tell
//   which certificate it is.
import unicode
import ./spelling

const resit_caption = "Resit"

// There's always at least one. Their grades are in the advice, under their positions here.
pub type Sittings { pub readonly typed_names: List<Text> = [""] }

// `resit` is the plan's own sitting. It may have the position of an empty sitting on Results.
pub type Captions { of_sittings: List<Text>, resit: Size? }

pub fn Sittings.new() -> Sittings { Sittings {} }

pub fn Sittings.count(self) -> Size { @typed_names.size }

pub fn Sittings.add(edit self) { @typed_names.push("") }

// If it's the only one, an unnamed one takes its place.
pub fn Sittings.remove(edit self, sitting: Size) {
  _ = @typed_names.remove(sitting)
  if @typed_names.is_empty() { @add() }
}

pub fn Sittings.rename(edit self, sitting: Size, typed: Str) {
  is_blank = spelling.tidy(typed).is_empty()
  @typed_names[sitting] = if is_blank { "" } else { unicode.trim(typed) }
}

pub fn Sittings.heading(self, sitting: Size) -> Text {
  if @typed_names[sitting].is_empty() { usual_heading(sitting) } else { @typed_names[sitting] }
}

fn usual_heading(sitting: Size) -> Text { "Sitting {sitting + 1}" }

// A typed name gets its sitting's number if it could be taken for another's, or for the resit's.
// `resit` is none where no plan is shown.
pub fn Sittings.captions(self, resit: Size?) -> Captions {
  var captions = List.filled_by(@count(), at => @heading(at))

  // Numbering one "WAEC" can make it clash with a sitting that was named "WAEC (Sitting 2)".
  loop {
    var keys = captions.map(caption => spelling.key(caption))
    if resit is not none { keys.push(spelling.key(resit_caption)) }

    var is_settled = true
    for at, typed in @typed_names {
      if captions[at] == typed and keys.count(key => key == keys[at]) > 1 {
        captions[at] = "{typed} ({usual_heading(at)})"
        is_settled = false
      }
    }

    if is_settled { return Captions { of_sittings: captions, resit } }
  }
}

pub fn Captions.of(self, sitting: Size) -> Text {
  if @resit == sitting { resit_caption } else { @of_sittings[sitting] }
}

pub fn Captions.width(self) -> Int { widest(@of_sittings) }

// The columns that the longest of these headings or captions takes on the screen.
pub fn widest(texts: [Text]) -> Int {
  texts.map(text => unicode.display_width(text)).max() else panic("there's always a sitting")
}

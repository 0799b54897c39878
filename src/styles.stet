// The colors and marks that the screens share. Nothing is told by color alone.
import extra/tui { Run, Style }
import ./grade { Grade }
import ./standing { Standing }

pub const bold = Style { bold: true }
pub const muted = Style { dim: true }
pub const planned = Style { color: :cyan }
pub const picked_mark = "★"

pub table standing_mark(standing: Standing) -> Str {
  :eligible     => "✓"
  :one_short    => "!"
  :out_of_reach => "✗"
}

pub table standing_style(standing: Standing) -> Style {
  :eligible     => Style { color: :green }
  :one_short    => Style { color: :yellow }
  :out_of_reach => Style { color: :red }
}

// The standing's mark and then the text, in its color.
pub fn marked(standing: Standing, text: Str) -> Run {
  Run { text: "{standing_mark(standing)} {text}", style: standing_style(standing) }
}

pub fn grade_style(grade: Grade) -> Style {
  Style { color: if grade.meets(:c6) { :green } else if grade.meets(:e8) { :yellow } else { :red } }
}

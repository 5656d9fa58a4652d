// The colors and symbols that all the screens share.
import extra/tui { Color, Run, Style }
import ./almanac { Climate }
import ./folk { Good }
import ./household { Mood }

pub const plain = Style {}
pub const strong = Style { bold: true }
pub const faint = Style { color: :numbered(244) }
pub const alarm = Style { color: :numbered(203), bold: true }
pub const gold = Style { color: :numbered(178) }
pub const marked = Style { color: :numbered(16), background: :numbered(220), bold: true }

pub table color_of(good: Good) -> Color {
  :bread   => :numbered(208)
  :eggs    => :numbered(75)
  :baskets => :numbered(175)
  :wood    => :numbered(71)
  :ale     => :numbered(141)
}

pub fn tint(good: Good) -> Style { Style { color: color_of(good) } }

pub table face(mood: Mood) -> Str {
  :calm       => ":)"
  :uneasy     => ":|"
  :nervous    => ":("
  :frightened => ":O"
}

pub table mood_style(mood: Mood) -> Style {
  :calm                   => Style { color: :numbered(71) }
  :uneasy                 => gold
  :nervous or :frightened => alarm
}

pub table climate_style(climate: Climate) -> Style {
  :flourishing => Style { color: :numbered(71), bold: true }
  :steady      => strong
  :sluggish    => gold
  :famished    => alarm
  :frozen      => Style { color: :numbered(75), bold: true }
}

pub fn run(text: Str, style: Style = plain) -> Run { Run { text, style } }

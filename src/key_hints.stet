// The line at the foot of each page, which says what its keys do.
import extra/term_ui as ui
import ./look { run }

pub fn show(keys: [(Str, Str)], wraps: Bool = false) {
  runs = keys.flat_map(((key, use)) => [run(key, look.strong), run(" {use}  ", look.faint)])
  ui.styled_text(runs, wraps)
}

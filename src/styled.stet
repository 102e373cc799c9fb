// Shows a line of text that's made of runs, each in a style of its own.
import extra/term_ui as ui
import extra/tui { Run }
import ./palette

pub fn run(take text: Text, style: tui.Style = palette.plain) -> Run { Run { text, style } }

pub fn line(take runs: List<Run>) { ui.styled_text(runs, wraps: false) }

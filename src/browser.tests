// Runs the view with no terminal, presses its keys, and reads back what the screen shows.
import extra/term_ui as ui
import extra/tui
import ./app { App }
import ./helpers { accepted, headings, river_csv }
import ./view

pub const down = "\x1b[B"
pub const home = "\x1b[H"
pub const end = "\x1b[F"
pub const escape = "\x1b"

pub type Browser { pub app: App, pub session: ui.Session, pub readonly frame: tui.Frame }

pub fn Browser.new(text: Str = river_csv, size: (Int, Int) = (80, 24)) -> Browser {
  var browser = Browser {
    app: App.new(accepted(text)),
    session: ui.Session.new(size),
    frame: tui.Frame.new(size),
  }

  browser.draw()
  browser
}

pub fn Browser.with_rows(rows: [Str]) -> Browser { Browser.new(headings + rows.join("\n")) }

pub fn Browser.in_either_order(rows: Str) -> Browser {
  Browser.with_rows(each(rows.lines(), rows.lines().reversed()))
}

pub fn Browser.draw(edit self) {
  @frame = @session.render((edit provider) => with ui.View = edit provider { view.show(edit @app) })
}

pub fn Browser.press(edit self, keys: Str) {
  @session.send_keys(keys, uses_alt: false)
  @draw()
}

// Leaves out the borders, and all but one of the spaces between words.
pub fn squeezed(line: Str) -> Text {
  line.replace("│", " ").replace("┃", " ").words().list().join(" ")
}

fn Browser.lines(self) -> List<Text> { @frame.text().lines().map(line => squeezed(line)) }

pub fn Browser.shows(self, text: Str) -> Bool { @lines().any(line => line.contains(text)) }

// The first highlighted row is the title bar.
pub fn Browser.selection(self) -> Text {
  ui.highlighted_text(@frame).lines()[1..].map(line => squeezed(line)).join(" / ")
}

// The color in which `words` are written, on the first line that shows `line`.
pub fn Browser.color_of(self, words: Str, line: Str) -> tui.Color? {
  at = try @lines().find_where(text => text.contains(line))
  @frame.runs()[at].first_where(run => run.text.trim() == words)?.style.color
}

// The lines inside the panel whose title has this text.
pub fn Browser.panel_rows(self, title: Str) -> List<Text> {
  lines = @lines()
  top = lines.find_where(line => line.starts_with("╭") and line.contains(title)) else return []
  size = lines[top..].find_where(line => line.starts_with("╰")) else panic("it has no end")
  lines[top + 1..top + size].filter(line => not line.is_empty())
}

// The lines between the headings of the screen's table and its rule, and the line below that.
fn Browser.table_and_introduction(self) -> (List<Text>, Text) {
  lines = @lines()
  heading = lines.find_where(line => line.contains("Name Born")) else panic("there's no table")
  rule = lines[heading..].find_where(line => line.contains("──")) else panic("there's no rule")
  rows = lines[heading + 1..heading + rule].filter(line => not line.is_empty())
  (rows, lines[heading + rule + 1])
}

pub fn Browser.table_rows(self) -> List<Text> { @table_and_introduction().0 }

pub fn Browser.introduction(self) -> Text { @table_and_introduction().1 }

// The first names in the screen's table, from the top down.
pub fn Browser.listed(self) -> Text {
  @table_rows()
    .map(row => "{row.words().first_where(word => word[0] is 'A'..='Z') else panic("no name")}")
    .join(" ")
}

// A check's verdict, and then its three grounds.
pub fn Browser.findings(self) -> List<Text> { copy @panel_rows("Before a wedding").last_items(4) }

// Tabs to a check's doubts, and scrolls through them to the end.
pub fn Browser.doubts(edit self) -> List<Text> {
  if @shows("There are no doubts.") { return [] }
  for _ in 0..2 {
    if @session.focused_name() != "doubts" { @press("\t") }
  }

  var visible = @panel_rows("to ask the family"), rows = copy visible
  loop {
    @press(down)
    next = @panel_rows("to ask the family")
    if next == visible { return rows }
    rows.extend(next.last_items(1))
    visible = next
  }
}

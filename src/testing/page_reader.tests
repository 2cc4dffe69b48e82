// Reads printed sheets back, as a supervisor does. It shares no code with the program.
import ../consent { Question }

// They're in the order of the questions.
pub const headings: List<Text> = [
  "Travel",
  "Emergency treatment",
  "Swimming",
  "Photos",
  "Overnight stay",
]

pub const closing = "\nA child may do only what is marked yes.\n"

pub data Row { child: Text, cells: List<Text> }

// `text` is the whole page, and `below_table` begins with the blank line after the last row.
pub data Page {
  text: Text,
  trip: Text,
  supervisor: Text,
  printed_on: Text,
  rows: List<Row>,
  below_table: Text,
}

pub fn pages_in(sheets: Str) -> List<Page> { sheets.split_text("\u{c}\n").map(read_page) }

pub fn only_page(sheets: Str) -> Page {
  pages = pages_in(sheets)
  expect pages.size == 1
  pages[0]
}

fn read_page(text: Str) -> Page {
  (top, some(body)) = text.cut_text("\n\n") else panic("a blank line comes before the table")
  (table_text, some(rest)) = body.cut_text("\n\n") else panic("a blank line ends the table")
  [trip, supervisor, date] = top.lines() else panic("a page begins with three lines")
  lines = table_text.lines()
  Page {
    text,
    trip: after_label("Trip:        ", trip),
    supervisor: after_label("Supervisor:  ", supervisor),
    printed_on: after_label("Printed:     ", date),
    rows: lines[1..].map(line => read_row(lines[0], line)),
    below_table: "\n{rest}",
  }
}

fn after_label(label: Str, line: Str) -> Text {
  line.strip_prefix(label) else panic("the line begins with {label}")
}

// Each cell is found by looking straight down from its heading, and nothing else is on the line.
fn read_row(header: Str, line: Str) -> Row {
  columns = headings.map(heading => header.bytes.find_bytes(heading) else panic("no {heading}"))
  characters = line.char_list().map(character => "{character}")
  name = characters[..columns[0]].join("")
  cells = columns.map(column => "{characters[column..].join("").cut(' ').0}")
  expect name.ends_with("  ") and line.trim_prefix(name).words().list().join(" ") == cells.join(" ")
  Row { child: name.trim_end(), cells }
}

pub fn Page.children(self) -> List<Text> { @rows.map(row => row.child) }

fn Page.row(self, child: Str) -> Row {
  @rows.first_where(row => row.child == child) else panic("{child} has no row")
}

// Returns a child's cells from left to right, as in "yes NO NO NO NO".
pub fn Page.cells(self, child: Str) -> Text { @row(child).cells.join(" ") }

pub fn Page.cell(self, child: Str, question: Question) -> Text { @row(child).cells[Int(question)] }

// Reads the tables that status prints. `arguments` are given to that command.
import server/scenarios { run_command }

// Each cell is under its column's title.
pub type Row { cells: Map<Text, Text> }

pub fn Row.text(self, title: Str) -> Text { @cells.get(title) else panic("there's no {title}") }

// For a job's number, or a size that's shown with --bytes.
pub fn Row.number(self, title: Str) -> Int {
  @text(title).to_int() else panic("{title} isn't a number")
}

// These cells, with one space between them.
pub fn Row.show(self, titles: [Str]) -> Text { titles.map(title => @text(title)).join(" ") }

// Columns are at least two spaces apart.
fn cells_of(line: Str) -> List<Text> {
  line.split_text("  ").filter(cell => not cell.is_blank()).map(cell => copy cell.trim())
}

// The rows of the table that has this column, if it was printed.
pub fn table_in(output: Str, title: Str) -> List<Row> {
  for printed in output.split_text("\n\n") {
    lines = printed.lines()
    titles = cells_of(lines[0])
    if not titles.has(title) { continue }
    return lines[1..].map(line => {
      var cells = Map<Text, Text>()
      for at, cell in cells_of(line) { cells[titles[at]] = cell }
      Row { cells }
    })
  }

  []
}

fn status_table(title: Str, arguments: Str) -> List<Row> {
  shown = run_command("status {arguments}")
  expect shown.exit_code == 0 and shown.stderr == ""
  table_in(shown.stdout, title)
}

// The disk that the jobs' folders are on, unless they're in /tmp.
pub fn root_disk(arguments: Str = "") -> Row { status_table("DISK", "{arguments} /")[0] }

pub fn job_table(arguments: Str = "") -> List<Row> { status_table("STATE", arguments) }

pub fn line_table(arguments: Str = "") -> List<Row> { status_table("WAITED", arguments) }

// Each running or dead job's whole row.
pub fn job_rows(arguments: Str = "") -> List<Text> {
  job_table(arguments).map(row => row.cells.values().join(" "))
}

// Each waiting job's number, and why it waits.
pub fn line_shown(arguments: Str = "") -> Text {
  line_table(arguments).map(row => row.show(["JOB", "WHY"])).join(", ")
}

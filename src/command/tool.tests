// Helpers for the tests in this folder, which run the real command and have one subject to a file.
// A test shows the lines that it's about, and compares the long tables with a file in books/.
import /src/main { run_tool }

pub const no_random_outages = "--random-crashes 0 --random-cuts 0"
pub const no_faults = "--loss 0 --repeat 0 --delay 0 --random-crashes 0 --random-cuts 0"
pub const short_shifts = "--shift-length 1h --bale-interval 10m"

// All that a run printed. `books` is what follows the timeline, down to the audit's verdict.
pub data Printout { timeline: Text, books: Text }

// The line above each shift's table.
pub fn Printout.headings(self) -> List<Str> {
  @books.lines().filter(line => line.starts_with("Shift"))
}

// The weight of all materials in each shift, which only the books as of a time give.
pub fn Printout.sums(self) -> List<Str> {
  @books.lines().filter(line => line.starts_with("  all ")).filter_map(row => row.words().last())
}

// Runs the command, which has to succeed.
pub fn printout_of(options: Str) -> Printout {
  result = run_tool(options)
  expect result.exit_code == 0 and result.stderr == ""
  if not options.contains("--timeline") { return Printout { timeline: "", books: result.stdout } }
  (timeline, some(books)) = result.stdout.cut_text("\n\n") else panic("the books are missing")
  Printout { timeline, books }
}

const book_files = embed "books/"

pub fn expected_books(name: Str) -> Text {
  (_, bytes) = book_files.first_where(((file, _)) => file == "{name}.txt")
    else panic("there's no such file in books/")

  bytes.utf8_lossy()
}

// Paints that are left in their journals.
import server/scenarios {
  CommandResult, read_file_bytes, remove_file, run_command, set_disk_fault, write_file,
}
import /src/cover { Cover }
import /src/grid
import /src/model { scattered_strokes }
import ./maps { Edit, files_in, journal_file, make_busy_map, pages_file, queries }
import ./outputs { expect_refusal, failure, output, paint_command }

// How far a paint got with copying its journal into place.
pub type Progress = not_begun | halfway | not_synced

pub fn paint_into_journal(arguments: Str, progress: Progress) {
  // A commit takes three syncs, and there's one more before the copy.
  set_disk_fault(:error_after(if progress is :not_begun { 3 } else { 4 }))
  painted = run_command(arguments)
  set_disk_fault(:ok)
  expect painted.exit_code == 0 and painted.stderr.contains("still in the journal")
}

// No command only applies a journal. But a paint does so before it looks at its polygon, so one
// that's off the map applies the journal and paints nothing.
pub fn apply_journal() {
  expect_refusal("paint m scrub 0,0 {grid.max_side},0 0,1", saying: "is off the map")
  expect read_file_bytes("m/journal") is none
}

// Makes a busy map, and leaves the polygon `grow` in its journal.
pub fn leave_journal(progress: Progress) {
  make_busy_map()
  before = pages_file()
  paint_into_journal(Edit.grow.arguments, progress)

  copied = pages_file()
  expect if progress is :not_begun { copied == before } else { copied.size > before.size }
  if progress is :halfway {
    torn_at = before.size / 2 + 7
    write_file("m/pages", concat([copied[..torn_at], before[torn_at..]]))
  }
}

// The files of one paint, and what the queries said after it.
pub data Step { before: List<u8>, journal: List<u8>, after: List<u8>, answers: List<Text> }

pub fn record_history(options: Str, paints: [Text]) -> List<Step> {
  remove_file("m/pages")
  _ = output("create m {options}")
  var steps = List<Step>()
  for paint in paints {
    before = pages_file()
    paint_into_journal(paint, :not_begun)
    journal = journal_file()
    apply_journal()
    answers = queries.map(query => output(query))
    steps.push(Step { before, journal, after: pages_file(), answers })
  }

  steps
}

// Paints of every kind: small ones that keep the number of pages, ones that cover the whole map,
// and ones that change nothing. So many of their journals differ in little but their headers.
pub fn varied_history(seed: Size, page_size: Int) -> List<Step> {
  large = scattered_strokes(seed, 2).map(stroke => paint_command(stroke))
  small = Cover.all.map(cover => "paint m {cover.name} 9,9 10,9 10,10 9,10")
  whole = Cover.all.map(cover => "paint m {cover.name} 0,0 128,0 128,128 0,128")
  idle: List<Text> = ["paint m scrub 0,0 0,0 0,0"]
  record_history(
    "--side 128 --page-size {page_size}",
    whole[1..3] + small[..2] + idle + large + idle + small[2..] + whole[..2] + large[..1],
  )
}

pub fn foreign_journal() -> CommandResult {
  failure(
    1,
    "the journal is for another copy of the map: to keep the file pages, remove the journal",
  )
}

pub fn expect_damaged_journal(commands: [Text]) {
  before = files_in("m")
  for command in commands {
    expect run_command(command)
      == failure(1, "the map is damaged: its journal has the wrong checksum")
  }

  expect files_in("m") == before
}

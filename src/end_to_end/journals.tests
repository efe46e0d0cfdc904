// A journal only counts for the file that it was written for, and a damaged one never does.
import server/scenarios { main_host, read_file_bytes, remove_file, run_command, write_file }
import /src/cover { Cover }
import /src/golden { golden_journal, golden_pages }
import /src/main { with_tool }
import /src/model { scattered_strokes }
import ./helpers/interrupted {
  expect_damaged_journal, foreign_journal, leave_journal, paint_into_journal, record_history,
  varied_history,
}
import ./helpers/maps {
  Edit, after_grow_and_touch, checked_areas, journal_file, pages_file, queries,
}
import ./helpers/outputs { failure, output, paint_command, totals }

// What a disk leaves if it loses the write of one block, and keeps an earlier journal's there.
fn with_stale_block(journal: [u8], earlier: [u8], at: Int, size: Int) -> List<u8> {
  end = min(at + size, min(journal.size, earlier.size))
  concat([journal[..at], earlier[at..end], journal[end..]])
}

test "a new map isn't made beside another map's journal" with scenarios {
  with_tool(() => {
    _ = output("create m --side 8")
    main_host().edit_disk(disk => disk.free_bytes = 14_000)
    expect run_command("paint m scrub 0,0 8,0 8,8").stderr.contains("still in the journal")
    main_host().edit_disk(disk => disk.free_bytes = 1_000_000)
    remove_file("m/pages")

    expect run_command("create m --side 8") == failure(1, "\"m/journal\": it already exists")
    expect read_file_bytes("m/pages") is none and read_file_bytes("m/journal") is not none

    remove_file("m/journal")
    _ = output("create m --side 8")
    expect output("area m") == totals(64, 0, 0, 0)
  })
}

test "a backup that still has the journal of an earlier backup isn't turned back" with scenarios {
  with_tool(() => {
    leave_journal(:not_begun)
    write_file("backup/journal", journal_file())
    _ = output(Edit.touch.arguments)
    write_file("backup/pages", pages_file())

    expect run_command("area backup") == foreign_journal()
    expect run_command("paint backup wetland 0,0 1,0 1,1 0,1") == foreign_journal()
    remove_file("backup/journal")
    expect output("area backup") == after_grow_and_touch
  })
}

// The small edits leave the number of pages as it was, and the other maps have another page size
// or another side.
test "a journal only counts beside the file from just before or after its paint" with scenarios {
  large = scattered_strokes(each(0..2), 3).map(stroke => paint_command(stroke))
  small = Cover.all.map(cover => "paint m {cover.name} 9,9 10,9 10,10 9,10")
  with_tool(() => {
    steps = record_history("--side 128 --page-size 256", large + small)
      + record_history("--side 128 --page-size 512", large[..1])
      + record_history("--side 256 --page-size 256", large[..1])
    for step in steps {
      for file in steps.flat_map(other => [other.before, other.after]) {
        write_file("m/pages", file)
        write_file("m/journal", step.journal)
        if file == step.before or file == step.after {
          expect queries.map(query => output(query)) == step.answers
        } else {
          for command in queries + [Edit.touch.arguments] {
            expect run_command(command) == foreign_journal()
          }

          expect pages_file() == file and journal_file() == step.journal
        }
      }
    }
  })
}

test "a damaged journal stops every command, and isn't applied or removed" with scenarios {
  with_tool(() => {
    var damaged = copy golden_journal
    damaged[100] ^= 1
    write_file("m/pages", golden_pages)
    write_file("m/journal", damaged)
    expect_damaged_journal(queries + [Edit.touch.arguments])
  })
}

test "a journal whose third block is an earlier journal's doesn't lose a wetland" with scenarios {
  with_tool(() => {
    _ = output("create m --side 64")
    paint_into_journal("paint m woodland 0,0 40,0 40,40 0,40", :not_begun)
    earlier = journal_file()
    _ = output("paint m wetland 50,50 60,50 60,60 50,60")
    paint_into_journal("paint m scrub 20,20 30,20 30,30 20,30", :not_begun)
    write_file("m/journal", with_stale_block(journal_file(), earlier, 2 * 4096, 4096))
    expect_damaged_journal(["area m", "paint m meadow 0,0 1,0 1,1"])

    remove_file("m/journal")
    expect checked_areas() == totals(2396, 1600, 100, 0)
  })
}

test "a journal is refused whichever of its blocks is from whichever earlier one" with scenarios {
  (page_size, block) = each((256, 512), (256, 4096), (1024, 512), (4096, 4096))
  with_tool(() => {
    steps = varied_history(0, page_size)
    for count, step in steps {
      for earlier in steps[..count] {
        for at in 0..min(step.journal.size, earlier.journal.size) by block {
          mixed = with_stale_block(step.journal, earlier.journal, at, block)

          // These are whole journals, and another test has those beside every file.
          if mixed == step.journal or mixed == earlier.journal { continue }
          write_file("m/journal", mixed)
          for file in [step.before, step.after] {
            write_file("m/pages", file)
            expect_damaged_journal(["area m", Edit.touch.arguments])
          }
        }
      }
    }
  })
}

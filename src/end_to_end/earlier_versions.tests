// The maps and journals that earlier versions wrote still open.
import crc
import server/scenarios { run_command, write_file }
import /src/golden {
  golden_journal, golden_pages, golden_pages_after, golden_strokes, golden_unsigned_journal,
}
import /src/header
import /src/main { with_tool }
import /src/model { Grid }
import /src/tree { PageRef }
import ./helpers/interrupted {
  apply_journal, expect_damaged_journal, foreign_journal, paint_into_journal, record_history,
  varied_history,
}
import ./helpers/maps { Edit, expect_same_as, files_in, journal_file, paint_map_and_model, queries }
import ./helpers/outputs { output, paint_command }

// The journal that that version would have written in place of this one.
fn unsigned(journal: [u8]) -> List<u8> {
  body = journal[8..journal.size - 8]
  concat([body, crc.crc32c(0, body).le_bytes()])
}

// Two paints that each leave one cover everywhere can write the same pages, so either's header
// makes a sound journal of the other's.
fn differ_only_in_cover(a: [u8], b: [u8]) -> Bool {
  (first, second) = (header.decode(a), header.decode(b))
  first.root is :leaf(_)
    and second.root is :leaf(_)
    and header.Header { ..first, root: second.root } == second
}

test "a map and a journal from the first version can be read and painted" with scenarios {
  (has_journal, is_applied) = (each(false, true), each(false, true))
  has_last = has_journal or is_applied
  var expected = Grid {}
  for stroke in golden_strokes.first_items(3 + Int(has_last)) { expected.paint(stroke) }
  with_tool(() => {
    write_file("m/pages", if is_applied { golden_pages_after } else { golden_pages })
    if has_journal { write_file("m/journal", golden_journal) }
    expect_same_as(expected)
    expect output("check m")
      == if has_last {
        "side 128\nsquares 895\ntree-pages 5\nfree-pages 7\n"
      } else {
        "side 128\nsquares 1312\ntree-pages 7\nfree-pages 5\n"
      }

    paint_map_and_model(golden_strokes[1], edit expected)
    expect_same_as(expected)
  })
}

test "a journal from the first version is refused beside a file of another size" with scenarios {
  with_tool(() => {
    _ = output("create m --side 128 --page-size 256")
    write_file("m/journal", golden_journal)
    expect run_command("area m") == foreign_journal()
  })
}

test "an unsigned journal is read and applied, and differs only at its ends" with scenarios {
  with_tool(() => {
    write_file("m/pages", golden_pages)
    paint_into_journal(paint_command(golden_strokes[3]), :not_begun)
    expect unsigned(journal_file()) == golden_unsigned_journal
    answers = queries.map(query => output(query))

    write_file("m/journal", golden_unsigned_journal)
    expect queries.map(query => output(query)) == answers
    apply_journal()
    expect files_in("m") == [copy golden_pages_after, none, none]
  })
}

test "an unsigned journal is refused if it ends with another paint's header" with scenarios {
  (seed, page_size) = each((0, 256), (1, 256), (2, 4096))
  with_tool(() => {
    steps = varied_history(seed, page_size)
    for step in steps {
      sound = unsigned(step.journal)
      at = sound.size - 4 - page_size
      own = step.after[..page_size]
      for file in [step.before, step.after] {
        write_file("m/pages", file)
        write_file("m/journal", sound)
        expect queries.map(query => output(query)) == step.answers

        for other in steps {
          stale = other.after[..page_size]
          if stale == own or differ_only_in_cover(stale, own) { continue }
          write_file("m/journal", concat([sound[..at], stale, sound[at + page_size..]]))
          expect_damaged_journal(["area m", Edit.touch.arguments])
        }
      }
    }
  })
}

// Each paint here leaves no page free, so the root's is the last that it writes, and the rest of
// its journal can't show that the free list is wrong. The second leaves most of the pages alone.
test "an unsigned journal is refused if its free list starts on a page that it doesn't match"
    with scenarios {
  paints: List<Text> = [paint_command(golden_strokes[0]), "paint m scrub 1,120 3,120 3,127"]
  with_tool(() => {
    for step in record_history("--side 128 --page-size 256", paints) {
      sound = unsigned(step.journal)
      at = sound.size - 4 - 256
      own = header.decode(step.after)
      expect own.free_list is none and own.page_count > 3
      for number in 1..=own.page_count {
        stale = header.Header { ..own, free_list: PageRef { number, checksum: 1 } }
        write_file("m/pages", step.before)
        write_file("m/journal", concat([sound[..at], stale.encode(), sound[at + 256..]]))
        expect_damaged_journal(["area m", Edit.touch.arguments])
      }
    }
  })
}

// The paint changes nothing, so only its own map has the page that its free list starts on.
test "a sound unsigned journal isn't called damaged for being beside another map" with scenarios {
  with_tool(() => {
    write_file("m/pages", golden_pages_after)
    paint_into_journal("paint m scrub 0,0 0,0 0,0", :not_begun)
    write_file("m/journal", unsigned(journal_file()))
    _ = output("check m")

    _ = output("create other --side 128 --page-size 256")
    write_file("other/journal", journal_file())
    expect run_command("area other") == foreign_journal()
  })
}

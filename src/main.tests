// These tests run the real main on a simulated machine, through an ordinary day's work. Those in
// end_to_end/ do the same for one rule each.
import crc
import server/scenarios {
  CommandResult, main_host, read_file_bytes, remove_file, run_command, write_file,
}
import ./end_to_end/helpers/commands {
  changed_to, damaged_page, expect_refusal, failure, not_closed, off_the_map, output, paint_command,
  totals, write_rings,
}
import ./end_to_end/helpers/interrupted {
  apply_journal, expect_damaged_journal, foreign_journal, leave_journal, paint_into_journal,
  record_history, varied_history,
}
import ./end_to_end/helpers/maps {
  Edit, after_grow_and_touch, checked_areas, expect_same_as, files_in, holed_parcel, journal_file,
  make_busy_map, make_preserve, make_scattered_map, pages_file, paint_map_and_model, queries,
}
import ./golden {
  golden_journal, golden_pages, golden_pages_after, golden_strokes, golden_unsigned_journal,
}
import ./model { Grid, Spot, scattered_parcel, scattered_strokes }

// Every test has the parcel `field`, which has a hole, and fits on a map of 64 cells a side.
pub fn with_tool(scene: fn()) {
  scenarios.run(main, autostart: false, () => {
    write_file("field", "3,1 64,4 50,61 1,40 3,1\n\n20,9 30,9 25,35 20,9\n")
    scene()
  })
}

test "a new map is all one cover" with scenarios {
  with_tool(() => {
    expect output("create m --side 1073741824 --cover wetland") == ""
    expect output("area m") == totals(0, 0, 1 << 60, 0)
    expect output("area m 7,2 3,5") == totals(0, 0, 12, 0)
    expect output("area m 3,2 3,5") == totals(0, 0, 0, 0)
    expect output("patch m 5,5") == "wetland {1 << 60}\n"

    expect output("create tiny --side 1") == ""
    expect output("patch tiny 0,0") == "meadow 1\n"
  })
}

test "mistakes are refused" with scenarios {
  with_tool(() => {
    expect output("create m --side 8") == ""
    expect run_command("create m --side 16") == failure(1, "\"m/pages\": it already exists")
    expect run_command("area m 0,0 9,8") == off_the_map("9,8", 8)
    expect run_command("patch m 0,8") == off_the_map("0,8", 8)
    expect run_command("area nowhere") == failure(1, "there's no map in nowhere")
    for arguments in [
      "create n --side 12",
      "create n --side 2147483648",
      "create n --side 8 --page-size 128",
      "area m 1,1",
      "patch m 1",
      "patch m -1,1",
      "patch m 1,99999999999999999999",
    ] {
      expect_refusal(arguments)
    }

    expect output("area m") == totals(64, 0, 0, 0)
    write_file("other/pages", "some notes")
    expect run_command("area other")
      == failure(1, "that isn't a map in a format that this version reads")
  })
}

test "a painted polygon is there for the next command" with scenarios {
  with_tool(() => {
    _ = output("create m --side 8")
    expect output("paint m scrub 0,0 8,0 8,8") == "36 cells changed to scrub\n"
    expect output("paint m wetland 0,3 8,3 8,4 0,4") == "8 cells changed to wetland\n"
    expect output("paint m wetland 0,3 1,3 1,5 0,5") == "1 cell changed to wetland\n"
    expect output("area m") == totals(24, 0, 9, 31)
    expect output("area m 0,0 4,4") == totals(3, 0, 4, 9)
    expect output("patch m 7,0") == "scrub 21\n"
    expect output("patch m 7,7") == "scrub 10\n"

    expect run_command("paint m scrub 0,0 9,0 0,8") == off_the_map("9,0", 8)
    expect_refusal("paint m scrub 0,0 8,8")
    expect_refusal("paint m tarmac 0,0 8,0 8,8")
    expect run_command("paint n scrub 0,0 8,0 8,8") == failure(1, "there's no map in n")
    expect output("area m") == totals(24, 0, 9, 31)
  })
}

test "freed pages are used again" with scenarios {
  with_tool(() => {
    make_busy_map()
    var sizes = Set<Int>()
    for _ in 0..4 {
      _ = output(Edit.clear.arguments)
      _ = output("paint m meadow 0,0 64,5 2,20 63,40 1,63 30,3")
      sizes.add(pages_file().size)
    }

    expect sizes.size == 1
  })
}

test "a new map isn't made beside another map's journal" with scenarios {
  with_tool(() => {
    _ = output("create m --side 8")
    main_host().edit_disk(disk => disk.free_bytes = 14_000)
    expect run_command("paint m scrub 0,0 8,0 8,8").stderr.contains("still in the journal")
    main_host().edit_disk(disk => disk.free_bytes = 1_000_000)
    remove_file("m/pages")

    expect run_command("create m --side 8") == failure(1, "\"m/journal\": it already exists")
    expect read_file_bytes("m/pages") is none and read_file_bytes("m/journal") is not none

    remove_file("m/journal")
    _ = output("create m --side 8")
    expect output("area m") == totals(64, 0, 0, 0)
  })
}

test "a backup that still has the journal of an earlier backup isn't turned back" with scenarios {
  with_tool(() => {
    leave_journal(:not_begun)
    write_file("backup/journal", journal_file())
    _ = output(Edit.touch.arguments)
    write_file("backup/pages", pages_file())

    expect run_command("area backup") == foreign_journal()
    expect run_command("paint backup wetland 0,0 1,0 1,1 0,1") == foreign_journal()
    remove_file("backup/journal")
    expect output("area backup") == after_grow_and_touch
  })
}

// The small edits leave the number of pages as it was, and the other maps have another page size
// or another side.
test "a journal only counts beside the file from just before or after its paint" with scenarios {
  large = scattered_strokes(each(0..2), 3).map(stroke => paint_command(stroke))
  small = Cover.all.map(cover => "paint m {cover.name} 9,9 10,9 10,10 9,10")
  with_tool(() => {
    steps = record_history("--side 128 --page-size 256", large + small)
      + record_history("--side 128 --page-size 512", large[..1])
      + record_history("--side 256 --page-size 256", large[..1])
    for step in steps {
      for file in steps.flat_map(other => [other.before, other.after]) {
        write_file("m/pages", file)
        write_file("m/journal", step.journal)
        if file == step.before or file == step.after {
          expect queries.map(query => output(query)) == step.answers
        } else {
          for command in queries + [Edit.touch.arguments] {
            expect run_command(command) == foreign_journal()
          }

          expect pages_file() == file and journal_file() == step.journal
        }
      }
    }
  })
}

test "a map on disk stays sound, and agrees with the model, through many polygons" with scenarios {
  strokes = scattered_strokes(each(0..3), 25)
  with_tool(() => {
    _ = output("create m --side {model.side} --page-size 256")
    var expected = Grid {}
    for stroke in strokes {
      paint_map_and_model(stroke, edit expected)
      expect_same_as(expected)
    }
  })
}

test "a map and a journal from the first version can be read and painted" with scenarios {
  (has_journal, is_applied) = (each(false, true), each(false, true))
  has_last = has_journal or is_applied
  var expected = Grid {}
  for stroke in golden_strokes.first_items(3 + Int(has_last)) { expected.paint(stroke) }
  with_tool(() => {
    write_file("m/pages", if is_applied { golden_pages_after } else { golden_pages })
    if has_journal { write_file("m/journal", golden_journal) }
    expect_same_as(expected)
    expect output("check m")
      == if has_last {
        "side 128\nsquares 895\ntree-pages 5\nfree-pages 7\n"
      } else {
        "side 128\nsquares 1312\ntree-pages 7\nfree-pages 5\n"
      }

    paint_map_and_model(golden_strokes[1], edit expected)
    expect_same_as(expected)
  })
}

// The journal that that version would have written in place of this one.
fn unsigned(journal: [u8]) -> List<u8> {
  body = journal[8..journal.size - 8]
  concat([body, crc.crc32c(0, body).le_bytes()])
}

test "an unsigned journal is read and applied, and differs only at its ends" with scenarios {
  with_tool(() => {
    write_file("m/pages", golden_pages)
    paint_into_journal(paint_command(golden_strokes[3]), :not_begun)
    expect unsigned(journal_file()) == golden_unsigned_journal
    answers = queries.map(query => output(query))

    write_file("m/journal", golden_unsigned_journal)
    expect queries.map(query => output(query)) == answers
    apply_journal()
    expect files_in("m") == [copy golden_pages_after, none, none]
  })
}

test "a journal from the first version is refused beside a file of another size" with scenarios {
  with_tool(() => {
    _ = output("create m --side 128 --page-size 256")
    write_file("m/journal", golden_journal)
    expect run_command("area m") == foreign_journal()
  })
}

test "a page that's damaged, out of date or cut off gives an error or the right answer"
    with scenarios {
  with_tool(() => {
    make_busy_map()
    older = pages_file()
    _ = output("paint m scrub 0,0 64,5 2,20")
    sound = pages_file()
    answers = queries.map(query => output(query))
    for at in 256..sound.size by 256 {
      var flipped = copy sound, stale = copy sound
      flipped[at + 9] ^= 0x10
      stale[at..at + 256].copy_from(older.slice(at, at + 256) else sound[..256])
      for damaged in [flipped, stale, copy sound[..at]] {
        write_file("m/pages", damaged)
        for index, query in queries {
          result = run_command(query)
          expect result == CommandResult { stdout: answers[index] }
            or (result.exit_code == 1 and result.stdout == "" and result.stderr.contains("damaged"))
        }
      }
    }
  })
}

// The paint needs every page of the tree and the free list. Byte 12 of a list page is the first
// number that it lists, so some of these changes list a page that the tree uses.
test "a paint over a damaged page fails and changes nothing, or the page was free" with scenarios {
  zigzag = List.filled_by(17, at => "{at % 2 * 128},{at * 8}").join(" ")
  paint = "paint m scrub {zigzag}"
  with_tool(() => {
    write_file("m/pages", golden_pages_after)
    printed = output(paint)
    painted = pages_file()
    expect painted.size > golden_pages_after.size  // So each free page has been written over.

    var refused = Set<Int>()
    for number in 1..golden_pages_after.size / 256 {
      for bit in 0..4 {
        var damaged = copy golden_pages_after
        damaged[256 * number + 12] ^= u8(1 << bit)
        write_file("m/pages", damaged)
        result = run_command(paint)
        if result.exit_code == 0 {
          expect result.stdout == printed and pages_file() == painted
        } else {
          expect result == damaged_page(number)
          expect pages_file() == damaged and read_file_bytes("m/journal") is none
          refused.add(number)
        }
      }
    }

    expect refused.size == 5 + 2  // The tree's pages, and the list pages.
  })
}

test "a damaged journal stops every command, and isn't applied or removed" with scenarios {
  with_tool(() => {
    var damaged = copy golden_journal
    damaged[100] ^= 1
    write_file("m/pages", golden_pages)
    write_file("m/journal", damaged)
    expect_damaged_journal(queries + [Edit.touch.arguments])
  })
}

// What a disk leaves if it loses the write of one block, and keeps an earlier journal's there.
fn with_stale_block(journal: [u8], earlier: [u8], at: Int, size: Int) -> List<u8> {
  end = min(at + size, min(journal.size, earlier.size))
  concat([journal[..at], earlier[at..end], journal[end..]])
}

test "a journal whose third block is an earlier journal's doesn't lose a wetland" with scenarios {
  with_tool(() => {
    _ = output("create m --side 64")
    paint_into_journal("paint m woodland 0,0 40,0 40,40 0,40", :not_begun)
    earlier = journal_file()
    _ = output("paint m wetland 50,50 60,50 60,60 50,60")
    paint_into_journal("paint m scrub 20,20 30,20 30,30 20,30", :not_begun)
    write_file("m/journal", with_stale_block(journal_file(), earlier, 2 * 4096, 4096))
    expect_damaged_journal(["area m", "paint m meadow 0,0 1,0 1,1"])

    remove_file("m/journal")
    expect checked_areas() == totals(2396, 1600, 100, 0)
  })
}

test "a journal is refused whichever of its blocks is from whichever earlier one" with scenarios {
  (page_size, block) = each((256, 512), (256, 4096), (1024, 512), (4096, 4096))
  with_tool(() => {
    steps = varied_history(0, page_size)
    for count, step in steps {
      for earlier in steps[..count] {
        for at in 0..min(step.journal.size, earlier.journal.size) by block {
          mixed = with_stale_block(step.journal, earlier.journal, at, block)

          // These are whole journals, and another test has those beside every file.
          if mixed == step.journal or mixed == earlier.journal { continue }
          write_file("m/journal", mixed)
          for file in [step.before, step.after] {
            write_file("m/pages", file)
            expect_damaged_journal(["area m", Edit.touch.arguments])
          }
        }
      }
    }
  })
}

// Two paints that each leave one cover everywhere can write the same pages, so either's header
// makes a sound journal of the other's.
fn differ_only_in_cover(a: [u8], b: [u8]) -> Bool {
  (first, second) = (header.decode(a), header.decode(b))
  first.root is :leaf(_)
    and second.root is :leaf(_)
    and header.Header { ..first, root: second.root } == second
}

test "an unsigned journal is refused if it ends with another paint's header" with scenarios {
  (seed, page_size) = each((0, 256), (1, 256), (2, 4096))
  with_tool(() => {
    steps = varied_history(seed, page_size)
    for step in steps {
      sound = unsigned(step.journal)
      at = sound.size - 4 - page_size
      own = step.after[..page_size]
      for file in [step.before, step.after] {
        write_file("m/pages", file)
        write_file("m/journal", sound)
        expect queries.map(query => output(query)) == step.answers

        for other in steps {
          stale = other.after[..page_size]
          if stale == own or differ_only_in_cover(stale, own) { continue }
          write_file("m/journal", concat([sound[..at], stale, sound[at + page_size..]]))
          expect_damaged_journal(["area m", Edit.touch.arguments])
        }
      }
    }
  })
}

test "check finds a damaged page that a query doesn't need" with scenarios {
  with_tool(() => {
    _ = output("create m --side 4 --page-size 256")
    _ = output("paint m scrub 0,0 1,0 1,1 0,1")
    expect output("check m") == "side 4\nsquares 7\ntree-pages 1\nfree-pages 0\n"

    var bytes = pages_file()
    bytes[300] = 1
    write_file("m/pages", bytes)
    expect output("area m") == totals(15, 0, 0, 1)
    for command in ["check m", "paint m wetland 0,0 4,0 0,4"] {
      expect run_command(command) == damaged_page(1)
    }

    expect pages_file() == bytes and read_file_bytes("m/journal.draft") is none
  })
}

test "a parcel's areas" with scenarios {
  with_tool(() => {
    make_preserve()
    expect output("area big --within parcel") == totals(623, 0, 0, 98)
    expect run_command("area big --within -", input: holed_parcel).stdout == totals(623, 0, 0, 98)

    write_file("nothing", "0,0 9,9 4,4 0,0")
    expect output("area big --within nothing") == totals(0, 0, 0, 0)

    expect_refusal("area big 0,0 4,4 --within parcel", saying: "not both")
  })
}

test "a patch keeps to its parcel" with scenarios {
  with_tool(() => {
    make_preserve()
    expect output("patch big 17,13") == "scrub 136\n"
    expect run_command("patch big 17,13 --within -", input: holed_parcel)
      == CommandResult { stdout: "scrub 24\n" }
    expect output("patch big 0,8 --within parcel") == "meadow 623\n"
    for cell in ["29,11", "2,7", "1073741823,1073741823"] {
      expect run_command("patch big {cell} --within parcel")
        == failure(2, "{cell} is outside the parcel")
    }

    expect run_command("patch big 1073741824,0 --within parcel")
      == off_the_map("1073741824,0", 1073741824)
  })
}

test "a patch in any parcel has the cells that a walk within it finds" (seed: u16) with scenarios {
  parcel = scattered_parcel(seed)
  with_tool(() => {
    expected = make_scattered_map(seed)
    write_rings("parcel", parcel)
    for Spot { x, y } in scattered_strokes(seed + 1, 1)[0].shape
        .filter(at => max(at.x, at.y) < model.side) {
      expect run_command("patch m {x},{y} --within parcel")
        == if model.is_painted(parcel, x, y) {
          CommandResult {
            stdout: "{expected.at(x, y).name} {expected.patch_cells(x, y, parcel)}\n",
          }
        } else {
          failure(2, "{x},{y} is outside the parcel")
        }
    }
  })
}

fn lines(all: [Str]) -> Text { all.map(line => "{line}\n").join("") }

test "every patch is listed, on the map or in a parcel" with scenarios {
  with_tool(() => {
    make_preserve()
    expect output("patches big scrub") == lines([
      "136 at 2,2 box 2,2 20,14",
      "21 at 9,20 box 4,20 10,26",
      "16 at 28,10 box 28,10 32,14",
      "16 at 24,14 box 24,14 28,18",
      "1 at 14,22 box 14,22 15,23",
      "total 190 in 5 patches",
    ])

    expect output("patches big scrub --within parcel --at-least 12") == lines([
      "24 at 2,8 box 2,8 6,14",
      "24 at 16,8 box 16,8 20,14",
      "21 at 9,20 box 4,20 10,26",
      "16 at 24,14 box 24,14 28,18",
      "12 at 30,10 box 28,10 32,14",
      "smaller 1 in 1 patch",
      "total 98 in 6 patches",
    ])

    expect run_command("patches big meadow --within -", input: holed_parcel).stdout
      == lines(["623 at 0,8 box 0,8 36,30", "total 623 in 1 patch"])
    expect run_command("patches big meadow --within -", input: "0,8 36,8 30,30 0,3")
      == not_closed(1)
    expect run_command("patches big meadow --within -", input: "0,0 9,9 4,4 0,0")
      == CommandResult { stdout: "total 0 in 0 patches\n" }
    expect output("patches big wetland") == "total 0 in 0 patches\n"
  })
}

test "--at-least takes any whole number from 1, and always sums the rest" with scenarios {
  total = "total 190 in 5 patches"
  with_tool(() => {
    make_preserve()
    expect output("patches big scrub --at-least 1")
      .ends_with(lines(["1 at 14,22 box 14,22 15,23", "smaller 0 in 0 patches", total]))
    expect output("patches big scrub --at-least 136")
      == lines(["136 at 2,2 box 2,2 20,14", "smaller 54 in 4 patches", total])
    for least in ["137", "0137", "99999999999999999999999"] {
      expect output("patches big scrub --at-least {least}")
        == lines(["smaller 190 in 5 patches", total])
    }

    expect output("patches big wetland --at-least 3")
      == lines(["smaller 0 in 0 patches", "total 0 in 0 patches"])
    for least in ["0", "00", "-1", "1.5", "1e3", "1,000", "ten", ""] {
      expect_refusal("patches big scrub --at-least={least}")
    }
  })
}

test "any parcel's list is the model's, and agrees with its areas and patches" (seed: u16)
    with scenarios {
  parcel = scattered_parcel(seed)
  with_tool(() => {
    expected = make_scattered_map(seed)
    write_rings("parcel", parcel)
    areas = output("area m --within parcel")
    for cover in Cover.all {
      patches = expected.patches(cover, parcel)
      var report = ""
      for Extent { cells, first, box } in patches {
        report.add("{cells} at {first} box {box.left},{box.top} {box.right},{box.bottom}\n")
      }

      cells = expected.count_within(cover, parcel)
      report.add(
        "total {cells} in {patches.size} patch{if patches.size == 1 { "" } else { "es" }}\n"
      )
      expect output("patches m {cover.name} --within parcel") == report
      expect areas.contains("{cover.name} {cells}\n")
      for patch in patches.first_items(2) {
        expect output("patch m {patch.first} --within parcel") == "{cover.name} {patch.cells}\n"
      }
    }
  })
}

test "painting outside a parcel changes no answer about it" (seed: u16) with scenarios {
  parcel = scattered_parcel(seed)
  spot = Point { x: seed % model.side, y: seed / 2 % model.side }
  commands: List<Text> =
    Cover.all.map(cover => "patches m {cover.name}") + ["area m", "patch m {spot}"]
  with_tool(() => {
    _ = make_scattered_map(seed)
    write_rings("parcel", parcel)
    write_rings("outside", parcel + [model.points([(0, 0), (128, 0), (128, 128), (0, 128)])])
    before = commands.map(command => run_command("{command} --within parcel"))
    _ = output("paint m {Cover.all[seed % 4].name} --from outside")
    expect commands.map(command => run_command("{command} --within parcel")) == before
  })
}

test "a parcel's queries don't read the pages of other ground, so damage there doesn't stop them"
    with scenarios {
  commands: List<Text> = ["area m", "patch m 5,5", "patches m scrub"]
  with_tool(() => {
    _ = output("create m --side 1024 --page-size 256")
    _ = output("paint m scrub 0,0 30,2 3,29")
    _ = output("paint m scrub 40,0 1024,9 50,500 1000,1024 0,999")
    write_file("parcel", "1,1 31,3 20,31 1,20 1,1")
    answers = commands.map(command => CommandResult { stdout: output("{command} --within parcel") })
    sound = pages_file()
    var refusals = 0
    for at in 256..sound.size by 256 {
      var damaged = copy sound
      damaged[at] ^= 1
      write_file("m/pages", damaged)
      results = commands.map(command => run_command("{command} --within parcel"))
      if results == answers { continue }
      refusals += 1
      for index, result in results {
        expect result == answers[index] or result == damaged_page(at / 256)
      }
    }

    expect 1 <= refusals <= 5 and sound.size > 50 * 256
  })
}

const parcel_queries: List<Text> = ["area m", "patch m 1,1", "patches m meadow"]

test "a parcel is refused just as a polygon to paint is" with scenarios {
  square = "0,0 4,0 4,4 0,4 0,0"
  with_tool(() => {
    _ = output("create m --side 8")
    for query in parcel_queries {
      for input in [
        "",
        "0,0 8,0 8,8 0,3",
        "{square}\n\n5,5 6,6 5,6",
        "{square}\n\n5,5 6,6 5,5",
        "{square}\n\n5,5 8;5 5,8 5,5",
        "{square}\n\n5,5 9,5 5,8 5,5",
        "5,5 5,9 8,5 5,5\n\n{square}",
      ] {
        expect_refusal("paint m scrub --from -", input: input)
        expect run_command("{query} --within -", input: input)
          == run_command("paint m scrub --from -", input: input)
      }

      expect run_command("{query} --within lost") == run_command("paint m scrub --from lost")
    }
  })
}

fn in_hectares(meadow: Str, woodland: Str, wetland: Str, scrub: Str, total: Str) -> Text {
  "meadow {meadow} ha\nwoodland {woodland} ha\nwetland {wetland} ha\nscrub {scrub} ha\n"
    + "total {total} ha\n"
}

test "areas are in hectares, for the map, a rectangle or a parcel, when a cell's size is given"
    with scenarios {
  with_tool(() => {
    _ = output("create h --side 1024")
    expect output("paint h scrub 0,0 250,0 250,5 0,5") == changed_to(:scrub, 1250)
    expect output("area h --cell-cm 100") == in_hectares("104.73", "0.00", "0.00", "0.13", "104.86")
    expect output("area h 0,0 250,20 --cell-cm 3000")
      == in_hectares("337.50", "0.00", "0.00", "112.50", "450.00")
    expect run_command("area h --within - --cell-cm 50", input: "0,0 1000,0 0,1000 0,0\n")
      == CommandResult { stdout: in_hectares("12.46", "0.00", "0.00", "0.03", "12.49") }
    expect output("area h 3,2 3,5 --cell-cm 10000")
      == in_hectares("0.00", "0.00", "0.00", "0.00", "0.00")

    // The size isn't kept for the next command.
    expect output("area h") == totals(1024 * 1024 - 1250, 0, 0, 1250)

    _ = output("create vast --side 1073741824 --cover wetland")
    expect output("area vast --cell-cm 9999")
      == in_hectares("0.00", "0.00", "1152690931835140652.67", "0.00", "1152690931835140652.67")
  })
}

test "the covers' hectares add up to the true total, and ties go to the earlier line"
    with scenarios {
  with_tool(() => {
    _ = output("create m --side 256")
    for at, cover in Cover.all {
      _ = output("paint m {cover.name} 0,{5 * at} 250,{5 * at} 250,20 0,20")
    }

    expect output("area m 0,0 250,20 --cell-cm 100")
      == in_hectares("0.13", "0.13", "0.12", "0.12", "0.50")
    expect output("area m 0,0 8,20 --cell-cm 100")
      == in_hectares("0.01", "0.01", "0.00", "0.00", "0.02")
    expect output("area m 0,5 8,15 --cell-cm 100")
      == in_hectares("0.00", "0.01", "0.00", "0.00", "0.01")
  })
}

test "the hundredths that are missing go to the covers that lost most" with scenarios {
  lot = "100,200 400,200 400,400 100,340 100,200\n"
  with_tool(() => {
    _ = output("create preserve --side 1024")
    expect output("paint preserve scrub 0,0 512,512 0,512") == changed_to(:scrub, 130816)
    expect output("paint preserve wetland 0,300 1024,300 1024,310 0,310")
      == changed_to(:wetland, 10240)
    expect run_command("area preserve --within - --cell-cm 500", input: lot)
      == CommandResult { stdout: in_hectares("47.87", "0.00", "7.50", "72.21", "127.58") }
    expect output("area preserve 250,255 320,320 --cell-cm 150")
      == in_hectares("0.45", "0.00", "0.15", "0.42", "1.02")
  })
}

test "any parcel's hectares are the model's" (seed: u16, size: CellSize) with scenarios {
  parcel = scattered_parcel(seed)
  with_tool(() => {
    expected = make_scattered_map(seed)
    write_rings("parcel", parcel)
    counts = Cover.all.map(cover => expected.count_within(cover, parcel))
    figures = model.shared_hectares(counts, size.cm) + [model.hectares(counts.sum(), size.cm)]
    expect output("area m --within parcel --cell-cm {size.cm}")
      == in_hectares(figures[0], figures[1], figures[2], figures[3], figures[4])
  })
}

// What a reader takes each of `area`'s lines for, in hundredths of a hectare.
fn hundredths_read(printed: Str) -> List<Int> {
  printed.lines().map(line => {
    line.words().get(1)?.replace(".", "").to_int() else panic("each line has a figure")
  })
}

test "any printed hectares add up, and none is off by a hundredth" (widths: [u8; 4], size: CellSize)
    with scenarios {
  cells = widths.map(width => 7 * Int(width))
  with_tool(() => {
    _ = output("create m --side 1024")
    var left = 0
    for at, cover in Cover.all {
      _ = output("paint m {cover.name} {left},0 1024,0 1024,7 {left},7")
      left += widths[at]
    }

    figures = hundredths_read(output("area m 0,0 {left},7 --cell-cm {size.cm}"))
    expect figures[..4].sum() == figures[4]
    for at, count in cells + [cells.sum()] {
      expect (figures[at] * 1_000_000 - count * size.cm * size.cm).abs() < 1_000_000
    }
  })
}

test "--cell-cm takes only the digits of a number from 1 to 10000" with scenarios {
  with_tool(() => {
    _ = output("create m --side 1024")
    for (cm, area) in [("1", "0.01"), ("10000", "1048576.00"), ("{"0".repeat(30)}10", "1.05")] {
      expect output("area m --cell-cm {cm}") == in_hectares(area, "0.00", "0.00", "0.00", area)
    }

    too_large: List<Text> = ["10001", "18446744073709551626"]
    for cm in too_large
        + ["0", "00", "-1", "+5", "1.5", "10.0", "1e3", "1,000", "1_0", "5cm", "٥", ""] {
      for command in ["area m --cell-cm {cm}", "area nowhere --within lost --cell-cm={cm}"] {
        expect_refusal(command, saying: "--cell-cm")
      }
    }
  })
}

test "only area takes --cell-cm, and its other refusals are the same with it" with scenarios {
  with_tool(() => {
    _ = output("create m --side 8")
    for command in [
      "create n --side 8",
      "paint m scrub 0,0 8,0 8,8",
      "patch m 1,1",
      "patches m meadow",
      "check m",
    ] {
      expect_refusal("{command} --cell-cm 10")
    }

    for command in [
      "area nowhere",
      "area m 1,1",
      "area m 0,0 9,8",
      "area m --within field",
      "area m --within lost",
      "area m --within -",
      "area m 0,0 4,4 --within field",
    ] {
      without = run_command(command)
      expect without.exit_code != 0 and run_command("{command} --cell-cm 10") == without
    }
  })
}

test "an option that's given twice is refused, and nothing is painted" with scenarios {
  with_tool(() => {
    _ = output("create m --side 1024")
    write_file("a", "110,210 130,210 130,230 110,230 110,210\n")
    write_file("b", "300,210 320,210 320,230 300,230 300,210\n")
    empty = pages_file()
    for (command, option) in [
      ("paint m woodland --from a --from b", "--from"),
      ("area m --within a --within b", "--within"),
      ("area m --cell-cm=100 --cell-cm 100", "--cell-cm"),
    ] {
      expect_refusal(command, saying: "{option} was given twice")
    }

    expect files_in("m") == [empty, none, none]
  })
}

test "every option's repeat is refused before anything is read or made" with scenarios {
  with_tool(() => {
    before = main_host().edit_disk(disk => disk.changes_tried)
    for (command, option, value) in [
      ("create n", "--side", "8"),
      ("create n --side 8", "--cover", "meadow"),
      ("create n --side 8", "--page-size", "4096"),
      ("paint nowhere scrub", "--from", "lost"),
      ("area nowhere", "--within", "lost"),
      ("area nowhere", "--cell-cm", "100"),
      ("patch nowhere 1,1", "--within", "-"),
      ("patches nowhere scrub", "--within", "lost"),
      ("patches nowhere scrub", "--at-least", "2"),
    ] {
      for (first, second) in [(" ", " "), (" ", "="), ("=", " "), ("=", "=")] {
        expect_refusal(
          "{command} {option}{first}{value} {option}{second}{value}",
          saying: "{option} was given twice",
        )
      }
    }

    expect main_host().edit_disk(disk => disk.changes_tried) == before
  })
}

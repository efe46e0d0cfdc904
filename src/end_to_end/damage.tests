// A damaged page is reported, and never turned into a wrong answer.
import server/scenarios { CommandResult, read_file_bytes, run_command, write_file }
import /src/golden { golden_pages_after }
import /src/main { with_tool }
import ./helpers/maps { make_busy_map, pages_file, queries }
import ./helpers/outputs { damaged_page, output, totals }

test "a page that's damaged, out of date or cut off gives an error or the right answer"
    with scenarios {
  with_tool(() => {
    make_busy_map()
    older = pages_file()
    _ = output("paint m scrub 0,0 64,5 2,20")
    sound = pages_file()
    answers = queries.map(query => output(query))
    for at in 256..sound.size by 256 {
      var flipped = copy sound, stale = copy sound
      flipped[at + 9] ^= 0x10
      stale[at..at + 256].copy_from(older.slice(at, at + 256) else sound[..256])
      for damaged in [flipped, stale, copy sound[..at]] {
        write_file("m/pages", damaged)
        for index, query in queries {
          result = run_command(query)
          expect result == CommandResult { stdout: answers[index] }
            or (result.exit_code == 1 and result.stdout == "" and result.stderr.contains("damaged"))
        }
      }
    }
  })
}

// The paint needs every page of the tree and the free list. Byte 12 of a list page is the first
// number that it lists, so some of these changes list a page that the tree uses.
test "a paint over a damaged page fails and changes nothing, or the page was free" with scenarios {
  zigzag = List.filled_by(17, at => "{at % 2 * 128},{at * 8}").join(" ")
  paint = "paint m scrub {zigzag}"
  with_tool(() => {
    write_file("m/pages", golden_pages_after)
    printed = output(paint)
    painted = pages_file()
    expect painted.size > golden_pages_after.size  // So each free page has been written over.

    var refused = Set<Int>()
    for number in 1..golden_pages_after.size / 256 {
      for bit in 0..4 {
        var damaged = copy golden_pages_after
        damaged[256 * number + 12] ^= u8(1 << bit)
        write_file("m/pages", damaged)
        result = run_command(paint)
        if result.exit_code == 0 {
          expect result.stdout == printed and pages_file() == painted
        } else {
          expect result == damaged_page(number)
          expect pages_file() == damaged and read_file_bytes("m/journal") is none
          refused.add(number)
        }
      }
    }

    expect refused.size == 5 + 2  // The tree's pages, and the list pages.
  })
}

test "check finds a damaged page that a query doesn't need" with scenarios {
  with_tool(() => {
    _ = output("create m --side 4 --page-size 256")
    _ = output("paint m scrub 0,0 1,0 1,1 0,1")
    expect output("check m") == "side 4\nsquares 7\ntree-pages 1\nfree-pages 0\n"

    var bytes = pages_file()
    bytes[300] = 1
    write_file("m/pages", bytes)
    expect output("area m") == totals(15, 0, 0, 1)
    for command in ["check m", "paint m wetland 0,0 4,0 0,4"] {
      expect run_command(command) == damaged_page(1)
    }

    expect pages_file() == bytes and read_file_bytes("m/journal.draft") is none
  })
}

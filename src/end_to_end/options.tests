// An option that's given twice is refused.
import server/scenarios { main_host, write_file }
import /src/main { with_tool }
import ./helpers/maps { files_in, pages_file }
import ./helpers/outputs { expect_refusal, output }

test "an option that's given twice is refused, and nothing is painted" with scenarios {
  with_tool(() => {
    _ = output("create m --side 1024")
    write_file("a", "110,210 130,210 130,230 110,230 110,210\n")
    write_file("b", "300,210 320,210 320,230 300,230 300,210\n")
    empty = pages_file()
    for (command, option) in [
      ("paint m woodland --from a --from b", "--from"),
      ("area m --within a --within b", "--within"),
      ("area m --cell-cm=100 --cell-cm 100", "--cell-cm"),
    ] {
      expect_refusal(command, saying: "{option} was given twice")
    }

    expect files_in("m") == [empty, none, none]
  })
}

test "every option's repeat is refused before anything is read or made" with scenarios {
  with_tool(() => {
    before = main_host().edit_disk(disk => disk.changes_tried)
    for (command, option, value) in [
      ("create n", "--side", "8"),
      ("create n --side 8", "--cover", "meadow"),
      ("create n --side 8", "--page-size", "4096"),
      ("paint nowhere scrub", "--from", "lost"),
      ("area nowhere", "--within", "lost"),
      ("area nowhere", "--cell-cm", "100"),
      ("patch nowhere 1,1", "--within", "-"),
      ("patches nowhere scrub", "--within", "lost"),
      ("patches nowhere scrub", "--at-least", "2"),
    ] {
      for (first, second) in [(" ", " "), (" ", "="), ("=", " "), ("=", "=")] {
        expect_refusal(
          "{command} {option}{first}{value} {option}{second}{value}",
          saying: "{option} was given twice",
        )
      }
    }

    expect main_host().edit_disk(disk => disk.changes_tried) == before
  })
}

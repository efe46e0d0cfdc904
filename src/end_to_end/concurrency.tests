// Commands that run at once, and folders that move under them. turns.tests has the order of turns.
import io
import sim
import server/scenarios { check_concurrent, main_host, run_command, write_file }
import /src/main { with_tool }
import ./helpers/interrupted { leave_journal, paint_into_journal }
import ./helpers/maps { Edit, file_names, files_in, make_busy_map, queries }
import ./helpers/outputs { output }

fn put_files(folder: Str, files: [List<u8>?]) {
  for at, name in file_names {
    write_file("{folder}/{name}", files[at] else panic("it has every file"))
  }
}

test "two commands at once act as if one ran after the other" with scenarios {
  other = each(
    "paint m woodland 64,0 64,64 7,40",
    "area m 3,3 61,45",
    "area m --within field",
    "patch m 63,0",
    "patch m 60,5 --within field",
    "patches m woodland --within field",
  )
  paints_first = each(true, false)
  with_tool(() => {
    make_busy_map()
    paint = Edit.grow.arguments
    if paints_first {
      check_concurrent(paint, other, reads: queries)
    } else {
      check_concurrent(other, paint, reads: queries)
    }
  })
}

// Each map has a journal and a draft, so that a command has every file to mistake for its own.
test "a command keeps to one map, even if another takes its name as it runs" with scenarios {
  command = each(Edit.touch.arguments, "area m 3,3 61,45")
  with_tool(() => {
    _ = output("create m --side 64 --cover wetland")
    paint_into_journal("paint m meadow 0,0 64,0 0,64", :not_begun)
    main_host().run_function(() => io.rename("m", "other"))
    leave_journal(:halfway)
    for folder in ["m", "other"] { write_file("{folder}/journal.draft", "half a draft") }
    (first, second) = (files_in("m"), files_in("other"))

    // What the command prints, and the files that it leaves, when it has either map to itself.
    put_files("m", second)
    on_second = (run_command(command), first, files_in("m"))
    put_files("m", first)
    on_first = (run_command(command), files_in("m"), second)

    var operation = 0
    loop {
      operation += 1
      put_files("m", first)
      put_files("other", second)
      (result, swapped) = sim.pause_at_file_operation(
        operation,
        1m,
        () => run_command(command),
        _ => main_host().run_function(() => {
          for (from, to) in [("m", "aside"), ("other", "m"), ("aside", "other")] {
            io.rename("./{from}", "./{to}")
          }
        }),
      )

      if swapped is none { break }
      outcome = (result, files_in("other"), files_in("m"))
      expect outcome == on_first or outcome == on_second
    }
  })
}

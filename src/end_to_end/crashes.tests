// A kill, a power cut or a failing disk leaves a polygon complete or absent.
import sim
import server/scenarios {
  check_all_or_nothing, main_host, power_loss, read_file_bytes, run_command, set_disk_fault,
  write_file,
}
import /src/main { with_tool }
import ./helpers/interrupted { Progress, leave_journal }
import ./helpers/maps {
  Edit, after_grow, after_grow_and_touch, after_touch, checked_areas, files_in, make_busy_map,
  pages_file, queries,
}
import ./helpers/outputs { changed_to, failure, output, totals }

const advice = "the polygon may have been saved, so run the same paint again"

test "whatever fails, a map is made whole or not at all" with scenarios {
  with_tool(() => check_all_or_nothing("create m --side 8", reads: ["area m"]))
}

test "whatever fails, a polygon is complete or absent" with scenarios {
  arguments = each(Edit.all).arguments
  with_tool(() => {
    make_busy_map()
    check_all_or_nothing(arguments, reads: queries)
  })
}

test "whatever stops a paint, the next one keeps its polygon if that was committed" with scenarios {
  with_tool(() => {
    make_busy_map()
    before = pages_file()
    first = simulate(() => run_command(Edit.grow.arguments))
    is_committed = read_file_bytes("m/journal") is not none or pages_file() != before
    expect is_committed or first.exit_code != 0

    _ = output(Edit.touch.arguments)
    expect checked_areas() == if is_committed { after_grow_and_touch } else { after_touch }
    expect read_file_bytes("m/journal") is none and read_file_bytes("m/journal.draft") is none
  })
}

test "a paint says that it may have been saved if the commit's last sync fails" with scenarios {
  with_tool(() => {
    make_busy_map()
    set_disk_fault(:error_after(2))
    painted = run_command(Edit.grow.arguments)
    set_disk_fault(:ok)
    expect checked_areas() == after_grow
    expect painted.exit_code == 1
      and painted.stdout == ""
      and painted.stderr.ends_with("; {advice}\n")

    expect output(Edit.grow.arguments) == changed_to(:scrub, 0)
    power_loss()
    expect checked_areas() == after_grow
  })
}

test "a failure before the commit keeps its message" with scenarios {
  with_tool(() => {
    make_busy_map()
    before = files_in("m")
    set_disk_fault(:error)
    painted = run_command(Edit.grow.arguments)
    set_disk_fault(:ok)
    expect painted == failure(1, "\"m/journal.draft\": the system reported an error")
    expect files_in("m") == before
  })
}

test "a paint may have been saved if its journal doesn't read back after the commit"
    with scenarios {
  with_tool(() => {
    make_busy_map()
    before = pages_file()
    var operation = 0
    loop {
      operation += 1
      write_file("m/pages", before)
      (painted, has_damaged) = sim.pause_at_file_operation(
        operation,
        1m,
        () => run_command(Edit.grow.arguments),
        _ => {
          journal = read_file_bytes("m/journal") else return false
          write_file("m/journal", journal[..journal.size - 1])
          true
        },
      )

      if has_damaged else panic("the paint commits before it ends") {
        expect painted
          == failure(1, "the map is damaged: its journal has the wrong checksum; {advice}")
        break
      }
    }
  })
}

test "whatever fails as a journal is recovered, its polygon stays" with scenarios {
  progress = each(Progress.all)
  with_tool(() => {
    leave_journal(progress)
    second = simulate(() => run_command(Edit.touch.arguments))
    power_loss()
    seen = checked_areas()
    expect seen == after_grow_and_touch or (seen == after_grow and second.exit_code != 0)

    _ = output(Edit.touch.arguments)
    expect checked_areas() == after_grow_and_touch
  })
}

test "whatever the disk fails at, a paint has painted nothing unless it says so" with scenarios {
  has_journal = each(false, true)
  with_tool(() => {
    if has_journal { leave_journal(:halfway) } else { make_busy_map() }
    (before, after) =
      (checked_areas(), if has_journal { after_grow_and_touch } else { after_touch })
    painted = simulate(only: [:error], () => run_command(Edit.touch.arguments))
    allowed: List<Text> = match (painted.exit_code, painted.stderr.ends_with("; {advice}\n")) {
      (0, false) => [after]
      (1, false) => [before]
      (1, true) => [before, after]
      else => []
    }

    expect allowed.has(checked_areas())
    power_loss()
    expect allowed.has(checked_areas())

    _ = output(Edit.touch.arguments)
    expect checked_areas() == after
  })
}

// This also interrupts the run that follows the interrupted recovery.
test "a paint that finds a journal is complete or absent too" with scenarios {
  with_tool(() => {
    leave_journal(:halfway)
    check_all_or_nothing(Edit.touch.arguments, reads: queries)
  })
}

test "queries never write, whatever was left behind" with scenarios {
  progress = each(Progress.all)
  with_tool(() => {
    leave_journal(progress)
    write_file("m/journal.draft", "half a draft")
    before = main_host().edit_disk(disk => (disk.changes_tried, disk.files))
    expect checked_areas() == after_grow
    for query in queries { _ = output(query) }
    expect run_command("area nowhere").exit_code == 1
    expect main_host().edit_disk(disk => (disk.changes_tried, disk.files)) == before
  })
}

test "a polygon that the file has no room for is read from the journal until there is"
    with scenarios {
  with_tool(() => {
    _ = output("create m --side 8")
    main_host().edit_disk(disk => disk.free_bytes = 14_000)
    painted = run_command("paint m scrub 0,0 8,0 8,8")
    expect painted.exit_code == 0 and painted.stderr.contains("still in the journal")
    expect output("area m") == totals(28, 0, 0, 36) and output("patch m 7,0") == "scrub 36\n"
    expect run_command("paint m wetland 0,7 1,7 1,8 0,8").exit_code == 1

    main_host().edit_disk(disk => disk.free_bytes = 1_000_000)
    _ = output("paint m wetland 0,7 1,7 1,8 0,8")
    expect output("area m") == totals(27, 0, 1, 36) and read_file_bytes("m/journal") is none
  })
}

// These tests run the real main on a simulated machine, through an ordinary day's work. Those in
// end_to_end/ do the same for one rule each.
import server/scenarios { CommandResult, main_host, run_command, write_file }
import ./end_to_end/helpers/commands {
  changed_to, expect_refusal, failure, off_the_map, output, totals, write_rings,
}
import ./end_to_end/helpers/maps {
  Edit, expect_same_as, files_in, make_busy_map, make_scattered_map, pages_file,
  paint_map_and_model,
}
import ./model { Grid, scattered_parcel, scattered_strokes }

// Every test has the parcel `field`, which has a hole, and fits on a map of 64 cells a side.
pub fn with_tool(scene: fn()) {
  scenarios.run(main, autostart: false, () => {
    write_file("field", "3,1 64,4 50,61 1,40 3,1\n\n20,9 30,9 25,35 20,9\n")
    scene()
  })
}

test "a new map is all one cover" with scenarios {
  with_tool(() => {
    expect output("create m --side 1073741824 --cover wetland") == ""
    expect output("area m") == totals(0, 0, 1 << 60, 0)
    expect output("area m 7,2 3,5") == totals(0, 0, 12, 0)
    expect output("area m 3,2 3,5") == totals(0, 0, 0, 0)
    expect output("patch m 5,5") == "wetland {1 << 60}\n"

    expect output("create tiny --side 1") == ""
    expect output("patch tiny 0,0") == "meadow 1\n"
  })
}

test "mistakes are refused" with scenarios {
  with_tool(() => {
    expect output("create m --side 8") == ""
    expect run_command("create m --side 16") == failure(1, "\"m/pages\": it already exists")
    expect run_command("area m 0,0 9,8") == off_the_map("9,8", 8)
    expect run_command("patch m 0,8") == off_the_map("0,8", 8)
    expect run_command("area nowhere") == failure(1, "there's no map in nowhere")
    for arguments in [
      "create n --side 12",
      "create n --side 2147483648",
      "create n --side 8 --page-size 128",
      "area m 1,1",
      "patch m 1",
      "patch m -1,1",
      "patch m 1,99999999999999999999",
    ] {
      expect_refusal(arguments)
    }

    expect output("area m") == totals(64, 0, 0, 0)
    write_file("other/pages", "some notes")
    expect run_command("area other")
      == failure(1, "that isn't a map in a format that this version reads")
  })
}

test "a painted polygon is there for the next command" with scenarios {
  with_tool(() => {
    _ = output("create m --side 8")
    expect output("paint m scrub 0,0 8,0 8,8") == "36 cells changed to scrub\n"
    expect output("paint m wetland 0,3 8,3 8,4 0,4") == "8 cells changed to wetland\n"
    expect output("paint m wetland 0,3 1,3 1,5 0,5") == "1 cell changed to wetland\n"
    expect output("area m") == totals(24, 0, 9, 31)
    expect output("area m 0,0 4,4") == totals(3, 0, 4, 9)
    expect output("patch m 7,0") == "scrub 21\n"
    expect output("patch m 7,7") == "scrub 10\n"

    expect run_command("paint m scrub 0,0 9,0 0,8") == off_the_map("9,0", 8)
    expect_refusal("paint m scrub 0,0 8,8")
    expect_refusal("paint m tarmac 0,0 8,0 8,8")
    expect run_command("paint n scrub 0,0 8,0 8,8") == failure(1, "there's no map in n")
    expect output("area m") == totals(24, 0, 9, 31)
  })
}

test "freed pages are used again" with scenarios {
  with_tool(() => {
    make_busy_map()
    var sizes = Set<Int>()
    for _ in 0..4 {
      _ = output(Edit.clear.arguments)
      _ = output("paint m meadow 0,0 64,5 2,20 63,40 1,63 30,3")
      sizes.add(pages_file().size)
    }

    expect sizes.size == 1
  })
}

test "a map on disk stays sound, and agrees with the model, through many polygons" with scenarios {
  strokes = scattered_strokes(each(0..3), 25)
  with_tool(() => {
    _ = output("create m --side {model.side} --page-size 256")
    var expected = Grid {}
    for stroke in strokes {
      paint_map_and_model(stroke, edit expected)
      expect_same_as(expected)
    }
  })
}

fn in_hectares(meadow: Str, woodland: Str, wetland: Str, scrub: Str, total: Str) -> Text {
  "meadow {meadow} ha\nwoodland {woodland} ha\nwetland {wetland} ha\nscrub {scrub} ha\n"
    + "total {total} ha\n"
}

test "areas are in hectares, for the map, a rectangle or a parcel, when a cell's size is given"
    with scenarios {
  with_tool(() => {
    _ = output("create h --side 1024")
    expect output("paint h scrub 0,0 250,0 250,5 0,5") == changed_to(:scrub, 1250)
    expect output("area h --cell-cm 100") == in_hectares("104.73", "0.00", "0.00", "0.13", "104.86")
    expect output("area h 0,0 250,20 --cell-cm 3000")
      == in_hectares("337.50", "0.00", "0.00", "112.50", "450.00")
    expect run_command("area h --within - --cell-cm 50", input: "0,0 1000,0 0,1000 0,0\n")
      == CommandResult { stdout: in_hectares("12.46", "0.00", "0.00", "0.03", "12.49") }
    expect output("area h 3,2 3,5 --cell-cm 10000")
      == in_hectares("0.00", "0.00", "0.00", "0.00", "0.00")

    // The size isn't kept for the next command.
    expect output("area h") == totals(1024 * 1024 - 1250, 0, 0, 1250)

    _ = output("create vast --side 1073741824 --cover wetland")
    expect output("area vast --cell-cm 9999")
      == in_hectares("0.00", "0.00", "1152690931835140652.67", "0.00", "1152690931835140652.67")
  })
}

test "the covers' hectares add up to the true total, and ties go to the earlier line"
    with scenarios {
  with_tool(() => {
    _ = output("create m --side 256")
    for at, cover in Cover.all {
      _ = output("paint m {cover.name} 0,{5 * at} 250,{5 * at} 250,20 0,20")
    }

    expect output("area m 0,0 250,20 --cell-cm 100")
      == in_hectares("0.13", "0.13", "0.12", "0.12", "0.50")
    expect output("area m 0,0 8,20 --cell-cm 100")
      == in_hectares("0.01", "0.01", "0.00", "0.00", "0.02")
    expect output("area m 0,5 8,15 --cell-cm 100")
      == in_hectares("0.00", "0.01", "0.00", "0.00", "0.01")
  })
}

test "the hundredths that are missing go to the covers that lost most" with scenarios {
  lot = "100,200 400,200 400,400 100,340 100,200\n"
  with_tool(() => {
    _ = output("create preserve --side 1024")
    expect output("paint preserve scrub 0,0 512,512 0,512") == changed_to(:scrub, 130816)
    expect output("paint preserve wetland 0,300 1024,300 1024,310 0,310")
      == changed_to(:wetland, 10240)
    expect run_command("area preserve --within - --cell-cm 500", input: lot)
      == CommandResult { stdout: in_hectares("47.87", "0.00", "7.50", "72.21", "127.58") }
    expect output("area preserve 250,255 320,320 --cell-cm 150")
      == in_hectares("0.45", "0.00", "0.15", "0.42", "1.02")
  })
}

test "any parcel's hectares are the model's" (seed: u16, size: CellSize) with scenarios {
  parcel = scattered_parcel(seed)
  with_tool(() => {
    expected = make_scattered_map(seed)
    write_rings("parcel", parcel)
    counts = Cover.all.map(cover => expected.count_within(cover, parcel))
    figures = model.shared_hectares(counts, size.cm) + [model.hectares(counts.sum(), size.cm)]
    expect output("area m --within parcel --cell-cm {size.cm}")
      == in_hectares(figures[0], figures[1], figures[2], figures[3], figures[4])
  })
}

// What a reader takes each of `area`'s lines for, in hundredths of a hectare.
fn hundredths_read(printed: Str) -> List<Int> {
  printed.lines().map(line => {
    line.words().get(1)?.replace(".", "").to_int() else panic("each line has a figure")
  })
}

test "any printed hectares add up, and none is off by a hundredth" (widths: [u8; 4], size: CellSize)
    with scenarios {
  cells = widths.map(width => 7 * Int(width))
  with_tool(() => {
    _ = output("create m --side 1024")
    var left = 0
    for at, cover in Cover.all {
      _ = output("paint m {cover.name} {left},0 1024,0 1024,7 {left},7")
      left += widths[at]
    }

    figures = hundredths_read(output("area m 0,0 {left},7 --cell-cm {size.cm}"))
    expect figures[..4].sum() == figures[4]
    for at, count in cells + [cells.sum()] {
      expect (figures[at] * 1_000_000 - count * size.cm * size.cm).abs() < 1_000_000
    }
  })
}

test "--cell-cm takes only the digits of a number from 1 to 10000" with scenarios {
  with_tool(() => {
    _ = output("create m --side 1024")
    for (cm, area) in [("1", "0.01"), ("10000", "1048576.00"), ("{"0".repeat(30)}10", "1.05")] {
      expect output("area m --cell-cm {cm}") == in_hectares(area, "0.00", "0.00", "0.00", area)
    }

    too_large: List<Text> = ["10001", "18446744073709551626"]
    for cm in too_large
        + ["0", "00", "-1", "+5", "1.5", "10.0", "1e3", "1,000", "1_0", "5cm", "٥", ""] {
      for command in ["area m --cell-cm {cm}", "area nowhere --within lost --cell-cm={cm}"] {
        expect_refusal(command, saying: "--cell-cm")
      }
    }
  })
}

test "only area takes --cell-cm, and its other refusals are the same with it" with scenarios {
  with_tool(() => {
    _ = output("create m --side 8")
    for command in [
      "create n --side 8",
      "paint m scrub 0,0 8,0 8,8",
      "patch m 1,1",
      "patches m meadow",
      "check m",
    ] {
      expect_refusal("{command} --cell-cm 10")
    }

    for command in [
      "area nowhere",
      "area m 1,1",
      "area m 0,0 9,8",
      "area m --within field",
      "area m --within lost",
      "area m --within -",
      "area m 0,0 4,4 --within field",
    ] {
      without = run_command(command)
      expect without.exit_code != 0 and run_command("{command} --cell-cm 10") == without
    }
  })
}

test "an option that's given twice is refused, and nothing is painted" with scenarios {
  with_tool(() => {
    _ = output("create m --side 1024")
    write_file("a", "110,210 130,210 130,230 110,230 110,210\n")
    write_file("b", "300,210 320,210 320,230 300,230 300,210\n")
    empty = pages_file()
    for (command, option) in [
      ("paint m woodland --from a --from b", "--from"),
      ("area m --within a --within b", "--within"),
      ("area m --cell-cm=100 --cell-cm 100", "--cell-cm"),
    ] {
      expect_refusal(command, saying: "{option} was given twice")
    }

    expect files_in("m") == [empty, none, none]
  })
}

test "every option's repeat is refused before anything is read or made" with scenarios {
  with_tool(() => {
    before = main_host().edit_disk(disk => disk.changes_tried)
    for (command, option, value) in [
      ("create n", "--side", "8"),
      ("create n --side 8", "--cover", "meadow"),
      ("create n --side 8", "--page-size", "4096"),
      ("paint nowhere scrub", "--from", "lost"),
      ("area nowhere", "--within", "lost"),
      ("area nowhere", "--cell-cm", "100"),
      ("patch nowhere 1,1", "--within", "-"),
      ("patches nowhere scrub", "--within", "lost"),
      ("patches nowhere scrub", "--at-least", "2"),
    ] {
      for (first, second) in [(" ", " "), (" ", "="), ("=", " "), ("=", "=")] {
        expect_refusal(
          "{command} {option}{first}{value} {option}{second}{value}",
          saying: "{option} was given twice",
        )
      }
    }

    expect main_host().edit_disk(disk => disk.changes_tried) == before
  })
}

// The option `--cell-cm`, and the figures that `area` then prints.
import server/scenarios { CommandResult, run_command }
import /src/cover { Cover }
import /src/hectares { CellSize }
import /src/main { with_tool }
import /src/model { scattered_parcel }
import ./helpers/maps { make_scattered_map }
import ./helpers/outputs { changed_to, expect_refusal, output, totals, write_rings }

fn in_hectares(meadow: Str, woodland: Str, wetland: Str, scrub: Str, total: Str) -> Text {
  "meadow {meadow} ha\nwoodland {woodland} ha\nwetland {wetland} ha\nscrub {scrub} ha\n"
    + "total {total} ha\n"
}

// What a reader takes each of `area`'s lines for, in hundredths of a hectare.
fn hundredths_read(printed: Str) -> List<Int> {
  printed.lines().map(line => {
    line.words().get(1)?.replace(".", "").to_int() else panic("each line has a figure")
  })
}

test "areas are in hectares, for the map, a rectangle or a parcel, when a cell's size is given"
    with scenarios {
  with_tool(() => {
    _ = output("create h --side 1024")
    expect output("paint h scrub 0,0 250,0 250,5 0,5") == changed_to(:scrub, 1250)
    expect output("area h --cell-cm 100") == in_hectares("104.73", "0.00", "0.00", "0.13", "104.86")
    expect output("area h 0,0 250,20 --cell-cm 3000")
      == in_hectares("337.50", "0.00", "0.00", "112.50", "450.00")
    expect run_command("area h --within - --cell-cm 50", input: "0,0 1000,0 0,1000 0,0\n")
      == CommandResult { stdout: in_hectares("12.46", "0.00", "0.00", "0.03", "12.49") }
    expect output("area h 3,2 3,5 --cell-cm 10000")
      == in_hectares("0.00", "0.00", "0.00", "0.00", "0.00")

    // The size isn't kept for the next command.
    expect output("area h") == totals(1024 * 1024 - 1250, 0, 0, 1250)

    _ = output("create vast --side 1073741824 --cover wetland")
    expect output("area vast --cell-cm 9999")
      == in_hectares("0.00", "0.00", "1152690931835140652.67", "0.00", "1152690931835140652.67")
  })
}

test "the covers' hectares add up to the true total, and ties go to the earlier line"
    with scenarios {
  with_tool(() => {
    _ = output("create m --side 256")
    for at, cover in Cover.all {
      _ = output("paint m {cover.name} 0,{5 * at} 250,{5 * at} 250,20 0,20")
    }

    expect output("area m 0,0 250,20 --cell-cm 100")
      == in_hectares("0.13", "0.13", "0.12", "0.12", "0.50")
    expect output("area m 0,0 8,20 --cell-cm 100")
      == in_hectares("0.01", "0.01", "0.00", "0.00", "0.02")
    expect output("area m 0,5 8,15 --cell-cm 100")
      == in_hectares("0.00", "0.01", "0.00", "0.00", "0.01")
  })
}

test "the hundredths that are missing go to the covers that lost most" with scenarios {
  lot = "100,200 400,200 400,400 100,340 100,200\n"
  with_tool(() => {
    _ = output("create preserve --side 1024")
    expect output("paint preserve scrub 0,0 512,512 0,512") == changed_to(:scrub, 130816)
    expect output("paint preserve wetland 0,300 1024,300 1024,310 0,310")
      == changed_to(:wetland, 10240)
    expect run_command("area preserve --within - --cell-cm 500", input: lot)
      == CommandResult { stdout: in_hectares("47.87", "0.00", "7.50", "72.21", "127.58") }
    expect output("area preserve 250,255 320,320 --cell-cm 150")
      == in_hectares("0.45", "0.00", "0.15", "0.42", "1.02")
  })
}

test "any parcel's hectares are the model's" (seed: u16, size: CellSize) with scenarios {
  parcel = scattered_parcel(seed)
  with_tool(() => {
    expected = make_scattered_map(seed)
    write_rings("parcel", parcel)
    counts = Cover.all.map(cover => expected.count_within(cover, parcel))
    figures = model.shared_hectares(counts, size.cm) + [model.hectares(counts.sum(), size.cm)]
    expect output("area m --within parcel --cell-cm {size.cm}")
      == in_hectares(figures[0], figures[1], figures[2], figures[3], figures[4])
  })
}

test "any printed hectares add up, and none is off by a hundredth" (widths: [u8; 4], size: CellSize)
    with scenarios {
  cells = widths.map(width => 7 * Int(width))
  with_tool(() => {
    _ = output("create m --side 1024")
    var left = 0
    for at, cover in Cover.all {
      _ = output("paint m {cover.name} {left},0 1024,0 1024,7 {left},7")
      left += widths[at]
    }

    figures = hundredths_read(output("area m 0,0 {left},7 --cell-cm {size.cm}"))
    expect figures[..4].sum() == figures[4]
    for at, count in cells + [cells.sum()] {
      expect (figures[at] * 1_000_000 - count * size.cm * size.cm).abs() < 1_000_000
    }
  })
}

test "--cell-cm takes only the digits of a number from 1 to 10000" with scenarios {
  with_tool(() => {
    _ = output("create m --side 1024")
    for (cm, area) in [("1", "0.01"), ("10000", "1048576.00"), ("{"0".repeat(30)}10", "1.05")] {
      expect output("area m --cell-cm {cm}") == in_hectares(area, "0.00", "0.00", "0.00", area)
    }

    too_large: List<Text> = ["10001", "18446744073709551626"]
    for cm in too_large
        + ["0", "00", "-1", "+5", "1.5", "10.0", "1e3", "1,000", "1_0", "5cm", "٥", ""] {
      for command in ["area m --cell-cm {cm}", "area nowhere --within lost --cell-cm={cm}"] {
        expect_refusal(command, saying: "--cell-cm")
      }
    }
  })
}

test "only area takes --cell-cm, and its other refusals are the same with it" with scenarios {
  with_tool(() => {
    _ = output("create m --side 8")
    for command in [
      "create n --side 8",
      "paint m scrub 0,0 8,0 8,8",
      "patch m 1,1",
      "patches m meadow",
      "check m",
    ] {
      expect_refusal("{command} --cell-cm 10")
    }

    for command in [
      "area nowhere",
      "area m 1,1",
      "area m 0,0 9,8",
      "area m --within field",
      "area m --within lost",
      "area m --within -",
      "area m 0,0 4,4 --within field",
    ] {
      without = run_command(command)
      expect without.exit_code != 0 and run_command("{command} --cell-cm 10") == without
    }
  })
}

// These tests run the real main on a simulated machine, through an ordinary day's work. Those in
// end_to_end/ do the same for one rule each.
import server/scenarios { run_command, write_file }
import ./end_to_end/helpers/maps {
  Edit, expect_same_as, make_busy_map, pages_file, paint_map_and_model,
}
import ./end_to_end/helpers/outputs { expect_refusal, failure, off_the_map, output, totals }
import ./model { Grid, scattered_strokes }

// Every test has the parcel `field`, which has a hole, and fits on a map of 64 cells a side.
pub fn with_tool(scene: fn()) {
  scenarios.run(main, autostart: false, () => {
    write_file("field", "3,1 64,4 50,61 1,40 3,1\n\n20,9 30,9 25,35 20,9\n")
    scene()
  })
}

test "a new map is all one cover" with scenarios {
  with_tool(() => {
    expect output("create m --side 1073741824 --cover wetland") == ""
    expect output("area m") == totals(0, 0, 1 << 60, 0)
    expect output("area m 7,2 3,5") == totals(0, 0, 12, 0)
    expect output("area m 3,2 3,5") == totals(0, 0, 0, 0)
    expect output("patch m 5,5") == "wetland {1 << 60}\n"

    expect output("create tiny --side 1") == ""
    expect output("patch tiny 0,0") == "meadow 1\n"
  })
}

test "mistakes are refused" with scenarios {
  with_tool(() => {
    expect output("create m --side 8") == ""
    expect run_command("create m --side 16") == failure(1, "\"m/pages\": it already exists")
    expect run_command("area m 0,0 9,8") == off_the_map("9,8", 8)
    expect run_command("patch m 0,8") == off_the_map("0,8", 8)
    expect run_command("area nowhere") == failure(1, "there's no map in nowhere")
    for arguments in [
      "create n --side 12",
      "create n --side 2147483648",
      "create n --side 8 --page-size 128",
      "area m 1,1",
      "patch m 1",
      "patch m -1,1",
      "patch m 1,99999999999999999999",
    ] {
      expect_refusal(arguments)
    }

    expect output("area m") == totals(64, 0, 0, 0)
    write_file("other/pages", "some notes")
    expect run_command("area other")
      == failure(1, "that isn't a map in a format that this version reads")
  })
}

test "a painted polygon is there for the next command" with scenarios {
  with_tool(() => {
    _ = output("create m --side 8")
    expect output("paint m scrub 0,0 8,0 8,8") == "36 cells changed to scrub\n"
    expect output("paint m wetland 0,3 8,3 8,4 0,4") == "8 cells changed to wetland\n"
    expect output("paint m wetland 0,3 1,3 1,5 0,5") == "1 cell changed to wetland\n"
    expect output("area m") == totals(24, 0, 9, 31)
    expect output("area m 0,0 4,4") == totals(3, 0, 4, 9)
    expect output("patch m 7,0") == "scrub 21\n"
    expect output("patch m 7,7") == "scrub 10\n"

    expect run_command("paint m scrub 0,0 9,0 0,8") == off_the_map("9,0", 8)
    expect_refusal("paint m scrub 0,0 8,8")
    expect_refusal("paint m tarmac 0,0 8,0 8,8")
    expect run_command("paint n scrub 0,0 8,0 8,8") == failure(1, "there's no map in n")
    expect output("area m") == totals(24, 0, 9, 31)
  })
}

test "a small plot is split into squares, and merged again" with scenarios {
  with_tool(() => {
    expect output("create plot --side 8 --cover woodland --page-size 256") == ""
    expect output("paint plot scrub 0,0 8,0 8,8") == "36 cells changed to scrub\n"
    expect run_command("create plot --side 16") == failure(1, "\"plot/pages\": it already exists")
    expect output("check plot") == "side 8\nsquares 22\ntree-pages 1\nfree-pages 0\n"
    expect output("patch plot 0,7") == "woodland 28\n"
    expect output("area plot 6,2 1,7") == totals(0, 15, 0, 10)

    expect output("paint plot scrub 0,0 8,8 0,8") == "28 cells changed to scrub\n"
    expect output("check plot") == "side 8\nsquares 1\ntree-pages 0\nfree-pages 1\n"
  })
}

test "freed pages are used again" with scenarios {
  with_tool(() => {
    make_busy_map()
    var sizes = Set<Int>()
    for _ in 0..4 {
      _ = output(Edit.clear.arguments)
      _ = output("paint m meadow 0,0 64,5 2,20 63,40 1,63 30,3")
      sizes.add(pages_file().size)
    }

    expect sizes.size == 1
  })
}

test "a map on disk stays sound, and agrees with the model, through many polygons" with scenarios {
  strokes = scattered_strokes(each(0..3), 25)
  with_tool(() => {
    _ = output("create m --side {model.side} --page-size 256")
    var expected = Grid {}
    for stroke in strokes {
      paint_map_and_model(stroke, edit expected)
      expect_same_as(expected)
    }
  })
}

// A query with `--within` keeps to its parcel.
import server/scenarios { CommandResult, run_command, write_file }
import /src/cover { Cover }
import /src/grid { Point }
import /src/main { with_tool }
import /src/model { Spot, scattered_parcel, scattered_strokes }
import ./helpers/maps { holed_parcel, make_preserve, make_scattered_map, pages_file }
import ./helpers/outputs {
  damaged_page, expect_refusal, failure, off_the_map, output, totals, write_rings,
}

const parcel_queries: List<Text> = ["area m", "patch m 1,1", "patches m meadow"]

test "a parcel's areas" with scenarios {
  with_tool(() => {
    make_preserve()
    expect output("area big --within parcel") == totals(623, 0, 0, 98)
    expect run_command("area big --within -", input: holed_parcel).stdout == totals(623, 0, 0, 98)

    write_file("nothing", "0,0 9,9 4,4 0,0")
    expect output("area big --within nothing") == totals(0, 0, 0, 0)

    expect_refusal("area big 0,0 4,4 --within parcel", saying: "not both")
  })
}

test "a patch keeps to its parcel" with scenarios {
  with_tool(() => {
    make_preserve()
    expect output("patch big 17,13") == "scrub 136\n"
    expect run_command("patch big 17,13 --within -", input: holed_parcel)
      == CommandResult { stdout: "scrub 24\n" }
    expect output("patch big 0,8 --within parcel") == "meadow 623\n"
    for cell in ["29,11", "2,7", "1073741823,1073741823"] {
      expect run_command("patch big {cell} --within parcel")
        == failure(2, "{cell} is outside the parcel")
    }

    expect run_command("patch big 1073741824,0 --within parcel")
      == off_the_map("1073741824,0", 1073741824)
  })
}

test "a patch in any parcel has the cells that a walk within it finds" (seed: u16) with scenarios {
  parcel = scattered_parcel(seed)
  with_tool(() => {
    expected = make_scattered_map(seed)
    write_rings("parcel", parcel)
    for Spot { x, y } in scattered_strokes(seed + 1, 1)[0].shape
        .filter(at => max(at.x, at.y) < model.side) {
      expect run_command("patch m {x},{y} --within parcel")
        == if model.is_painted(parcel, x, y) {
          CommandResult {
            stdout: "{expected.at(x, y).name} {expected.patch_cells(x, y, parcel)}\n",
          }
        } else {
          failure(2, "{x},{y} is outside the parcel")
        }
    }
  })
}

test "painting outside a parcel changes no answer about it" (seed: u16) with scenarios {
  parcel = scattered_parcel(seed)
  spot = Point { x: seed % model.side, y: seed / 2 % model.side }
  commands: List<Text> =
    Cover.all.map(cover => "patches m {cover.name}") + ["area m", "patch m {spot}"]
  with_tool(() => {
    _ = make_scattered_map(seed)
    write_rings("parcel", parcel)
    write_rings("outside", parcel + [model.points([(0, 0), (128, 0), (128, 128), (0, 128)])])
    before = commands.map(command => run_command("{command} --within parcel"))
    _ = output("paint m {Cover.all[seed % 4].name} --from outside")
    expect commands.map(command => run_command("{command} --within parcel")) == before
  })
}

test "a parcel's queries don't read the pages of other ground, so damage there doesn't stop them"
    with scenarios {
  commands: List<Text> = ["area m", "patch m 5,5", "patches m scrub"]
  with_tool(() => {
    _ = output("create m --side 1024 --page-size 256")
    _ = output("paint m scrub 0,0 30,2 3,29")
    _ = output("paint m scrub 40,0 1024,9 50,500 1000,1024 0,999")
    write_file("parcel", "1,1 31,3 20,31 1,20 1,1")
    answers = commands.map(command => CommandResult { stdout: output("{command} --within parcel") })
    sound = pages_file()
    var refusals = 0
    for at in 256..sound.size by 256 {
      var damaged = copy sound
      damaged[at] ^= 1
      write_file("m/pages", damaged)
      results = commands.map(command => run_command("{command} --within parcel"))
      if results == answers { continue }
      refusals += 1
      for index, result in results {
        expect result == answers[index] or result == damaged_page(at / 256)
      }
    }

    expect 1 <= refusals <= 5 and sound.size > 50 * 256
  })
}

// The clipped map shares the pages that are wholly inside the parcel, and numbers its own after
// the map's last. That one is seldom shared, unless the map and the parcel are both large.
test "a parcel that's nearly all of a large map has patches that add up to its areas"
    with scenarios {
  strokes = scattered_strokes(each(0..4), 12)
  with_tool(() => {
    _ = output("create m --side 1024 --page-size 256")
    write_file("parcel", "3,0 1024,2 1021,1024 0,1022 3,0")
    for stroke in strokes {
      corners = stroke.shape.map(spot => "{8 * spot.x},{8 * spot.y}")
      _ = output("paint m {stroke.cover.name} {corners.join(" ")}")
      areas = output("area m --within parcel").lines()
      for at, cover in Cover.all {
        cells = areas[at].trim_prefix("{cover.name} ")
        expect output("patches m {cover.name} --within parcel").contains("total {cells} in ")
      }
    }
  })
}

test "a parcel is refused just as a polygon to paint is" with scenarios {
  square = "0,0 4,0 4,4 0,4 0,0"
  with_tool(() => {
    _ = output("create m --side 8")
    for query in parcel_queries {
      for input in [
        "",
        "0,0 8,0 8,8 0,3",
        "{square}\n\n5,5 6,6 5,6",
        "{square}\n\n5,5 6,6 5,5",
        "{square}\n\n5,5 8;5 5,8 5,5",
        "{square}\n\n5,5 9,5 5,8 5,5",
        "5,5 5,9 8,5 5,5\n\n{square}",
      ] {
        expect_refusal("paint m scrub --from -", input: input)
        expect run_command("{query} --within -", input: input)
          == run_command("paint m scrub --from -", input: input)
      }

      expect run_command("{query} --within lost") == run_command("paint m scrub --from lost")
    }
  })
}

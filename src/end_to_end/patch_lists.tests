// The list that `patches` prints.
import server/scenarios { CommandResult, run_command }
import /src/cover { Cover }
import /src/labels { Extent }
import /src/main { with_tool }
import /src/model { scattered_parcel }
import ./helpers/maps { holed_parcel, make_preserve, make_scattered_map }
import ./helpers/outputs { expect_refusal, not_closed, output, write_rings }

fn lines(all: [Str]) -> Text { all.map(line => "{line}\n").join("") }

test "every patch is listed, on the map or in a parcel" with scenarios {
  with_tool(() => {
    make_preserve()
    expect output("patches big scrub") == lines([
      "136 at 2,2 box 2,2 20,14",
      "21 at 9,20 box 4,20 10,26",
      "16 at 28,10 box 28,10 32,14",
      "16 at 24,14 box 24,14 28,18",
      "1 at 14,22 box 14,22 15,23",
      "total 190 in 5 patches",
    ])

    expect output("patches big scrub --within parcel --at-least 12") == lines([
      "24 at 2,8 box 2,8 6,14",
      "24 at 16,8 box 16,8 20,14",
      "21 at 9,20 box 4,20 10,26",
      "16 at 24,14 box 24,14 28,18",
      "12 at 30,10 box 28,10 32,14",
      "smaller 1 in 1 patch",
      "total 98 in 6 patches",
    ])

    expect run_command("patches big meadow --within -", input: holed_parcel).stdout
      == lines(["623 at 0,8 box 0,8 36,30", "total 623 in 1 patch"])
    expect run_command("patches big meadow --within -", input: "0,8 36,8 30,30 0,3")
      == not_closed(1)
    expect run_command("patches big meadow --within -", input: "0,0 9,9 4,4 0,0")
      == CommandResult { stdout: "total 0 in 0 patches\n" }
    expect output("patches big wetland") == "total 0 in 0 patches\n"
  })
}

test "--at-least takes any whole number from 1, and always sums the rest" with scenarios {
  total = "total 190 in 5 patches"
  with_tool(() => {
    make_preserve()
    expect output("patches big scrub --at-least 1")
      .ends_with(lines(["1 at 14,22 box 14,22 15,23", "smaller 0 in 0 patches", total]))
    expect output("patches big scrub --at-least 136")
      == lines(["136 at 2,2 box 2,2 20,14", "smaller 54 in 4 patches", total])
    for least in ["137", "0137", "99999999999999999999999"] {
      expect output("patches big scrub --at-least {least}")
        == lines(["smaller 190 in 5 patches", total])
    }

    expect output("patches big wetland --at-least 3")
      == lines(["smaller 0 in 0 patches", "total 0 in 0 patches"])
    for least in ["0", "00", "-1", "1.5", "1e3", "1,000", "ten", ""] {
      expect_refusal("patches big scrub --at-least={least}")
    }
  })
}

test "any parcel's list is the model's, and agrees with its areas and patches" (seed: u16)
    with scenarios {
  parcel = scattered_parcel(seed)
  with_tool(() => {
    expected = make_scattered_map(seed)
    write_rings("parcel", parcel)
    areas = output("area m --within parcel")
    for cover in Cover.all {
      patches = expected.patches(cover, parcel)
      var report = ""
      for Extent { cells, first, box } in patches {
        report.add("{cells} at {first} box {box.left},{box.top} {box.right},{box.bottom}\n")
      }

      cells = expected.count_within(cover, parcel)
      report.add(
        "total {cells} in {patches.size} patch{if patches.size == 1 { "" } else { "es" }}\n"
      )
      expect output("patches m {cover.name} --within parcel") == report
      expect areas.contains("{cover.name} {cells}\n")
      for patch in patches.first_items(2) {
        expect output("patch m {patch.first} --within parcel") == "{cover.name} {patch.cells}\n"
      }
    }
  })
}

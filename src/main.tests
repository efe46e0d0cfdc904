// These tests run the real main on a simulated machine.
import server/scenarios { CommandResult, check_all_or_nothing, run_command, write_file }

fn with_tool(scene: fn()) { scenarios.run(main, autostart: false, scene) }

// Runs a command that has to succeed, and returns what it prints.
fn output(arguments: Str) -> Text {
  result = run_command(arguments)
  expect result.exit_code == 0 and result.stderr == ""
  result.stdout
}

fn failure(exit_code: u8, message: Str) -> CommandResult {
  CommandResult { exit_code, stderr: "landcover: {message}\n" }
}

fn totals(meadow: Int, woodland: Int, wetland: Int, scrub: Int) -> Text {
  total = meadow + woodland + wetland + scrub
  "meadow {meadow}\nwoodland {woodland}\nwetland {wetland}\nscrub {scrub}\ntotal {total}\n"
}

test "a new map is all one cover" with scenarios {
  with_tool(() => {
    expect output("create m --side 1073741824 --cover wetland") == ""
    expect output("area m") == totals(0, 0, 1 << 60, 0)
    expect output("area m 7,2 3,5") == totals(0, 0, 12, 0)
    expect output("area m 3,2 3,5") == totals(0, 0, 0, 0)
    expect output("patch m 5,5") == "wetland {1 << 60}\n"

    expect output("create tiny --side 1") == ""
    expect output("patch tiny 0,0") == "meadow 1\n"
  })
}

test "mistakes are refused" with scenarios {
  with_tool(() => {
    expect output("create m --side 8") == ""
    expect run_command("create m --side 16") == failure(1, "\"m/pages\": it already exists")
    expect run_command("area m 0,0 9,8")
      == failure(2, "9,8 is off the map, which is 8 cells on a side")
    expect run_command("patch m 0,8")
      == failure(2, "0,8 is off the map, which is 8 cells on a side")
    expect run_command("area nowhere") == failure(1, "there's no map in nowhere")
    for arguments in [
      "create n --side 12",
      "create n --side 2147483648",
      "create n --side 8 --page-size 128",
      "area m 1,1",
      "patch m 1",
      "patch m -1,1",
      "patch m 1,99999999999999999999",
    ] {
      expect run_command(arguments).exit_code == 2
    }

    expect output("area m") == totals(64, 0, 0, 0)
    write_file("other/pages", "some notes")
    expect run_command("area other")
      == failure(1, "that isn't a map in a format that this version reads")
  })
}

test "whatever fails, a map is made whole or not at all" with scenarios {
  with_tool(() => check_all_or_nothing("create m --side 8", reads: ["area m"]))
}

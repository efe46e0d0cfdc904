// Runs commands, and words what they should print.
import server/scenarios { CommandResult, run_command, write_file }
import /src/cover { Cover }
import /src/model { Stroke }
import /src/polygon { Ring }

// Runs a command that has to succeed, and returns what it prints.
pub fn output(arguments: Str) -> Text {
  result = run_command(arguments)
  expect result.exit_code == 0 and result.stderr == ""
  result.stdout
}

// Runs a command that has to be refused as a mistake, by a message whose first line has `saying`.
pub fn expect_refusal(arguments: Str, saying: Str = "", input: Str = "") {
  result = run_command(arguments, input: input)
  expect result.exit_code == 2 and result.stdout == ""
  expect result.stderr.lines()[0].contains(saying)
}

pub fn failure(exit_code: u8, message: Str) -> CommandResult {
  CommandResult { exit_code, stderr: "landcover: {message}\n" }
}

pub fn off_the_map(point: Str, side: Int) -> CommandResult {
  failure(2, "{point} is off the map, which is {side} cells on a side")
}

pub fn not_a_point(corner: Int) -> CommandResult {
  failure(2, "corner {corner} must be X,Y, on the map")
}

pub fn not_closed(ring: Int) -> CommandResult {
  failure(2, "ring {ring} isn't closed: it must end with its first corner")
}

pub fn too_few_corners() -> CommandResult { failure(2, "a polygon needs at least three corners") }

pub fn damaged_page(number: Int) -> CommandResult {
  failure(1, "the map is damaged: page {number} has the wrong checksum")
}

pub fn totals(meadow: Int, woodland: Int, wetland: Int, scrub: Int) -> Text {
  total = meadow + woodland + wetland + scrub
  "meadow {meadow}\nwoodland {woodland}\nwetland {wetland}\nscrub {scrub}\ntotal {total}\n"
}

pub fn changed_to(cover: Cover, cells: Int) -> Text {
  "{cells} {if cells == 1 { "cell" } else { "cells" }} changed to {cover.name}\n"
}

// A ring as a file has it, which ends by repeating its first corner.
pub fn ring_text(ring: Ring, space: Str = " ") -> Text {
  (ring + [ring[0]]).map(corner => "{corner}").join(space)
}

pub fn write_rings(name: Str, rings: [Ring]) {
  write_file(name, rings.map(ring => ring_text(ring)).join("\n\n"))
}

pub fn paint_command(stroke: Stroke) -> Text {
  "paint m {stroke.cover.name} {stroke.ring().map(at => "{at}").join(" ")}"
}

import system { FakeDisk }
import ./grid { Point }
import ./model { points }
import ./store

with Fs, Disk, FileInfo, FileControl = FakeDisk.new()

// From `start`, runs one query after another for ten minutes. Each has the map for `length`.
fn keep_querying(start: Duration, length: Duration) {
  _ = tasks.sleep(start)
  began = Clock.monotonic()
  while Clock.monotonic() - began < 10m {
    _map = store.open("m")
    _ = tasks.sleep(length)
  }
}

// Paints at `start`, and returns how long that took.
fn timed_paint(start: Duration) -> Duration {
  _ = tasks.sleep(start)
  began = Clock.monotonic()
  _ = store.paint("m", [points([(0, 0), (8, 0), (8, 8)])], :scrub)
  Clock.monotonic() - began
}

test "queries that keep overlapping don't keep a paint out" {
  store.create("m", 8, :meadow, 256)
  (_, _, took) =
    tasks.all(() => keep_querying(0s, 10s), () => keep_querying(5s, 10s), () => timed_paint(6s))

  expect took < 10s
}

type Seconds = Int where 1 <= it <= 30
data Caller { start: Seconds, query_length: Seconds? }  // With no length, it paints.
type Callers = List<Caller> where it.size <= 6

// Queries may get in between two paints, so each paint may add one query's length.
test "a paint waits only for the queries that are ahead of it" (callers: Callers) {
  store.create("m", 8, :meadow, 256)
  longest = callers.filter_map(caller => caller.query_length).max() else 0
  paints = callers.count(caller => caller.query_length is none)
  _ = tasks.map(callers, caller => {
    start = Duration.from_seconds(caller.start)
    match caller.query_length {
      some(length) => keep_querying(start, Duration.from_seconds(length))
      none => {
        expect timed_paint(start) <= Duration.from_seconds(paints * (longest + 1))
      }
    }
  })
}

// Has the map to itself from the start, as a long paint does.
fn hold_map(length: Duration) {
  _lock = io.lock("m/")
  _ = tasks.sleep(length)
}

// At `start`, makes this cell of the first row wetland.
fn paint_cell(start: Duration, x: Int) {
  _ = tasks.sleep(start)
  _ = store.paint("m", [points([(x, 0), (x + 1, 0), (x + 1, 1), (x, 1)])], :wetland)
}

// Opens the map at `start`, keeps it for `length`, and says which cells of its first row are
// wetland.
fn query_row(start: Duration, length: Duration) -> List<Bool> {
  _ = tasks.sleep(start)
  map = store.open("m")
  _ = tasks.sleep(length)
  List.filled_by(8, x => map.areas(Point { x, y: 0 }, Point { x: x + 1, y: 1 }).wetland == 1)
}

test "a query waits for a waiting paint, though another query was waiting first" {
  store.create("m", 8, :meadow, 256)
  (_, _, _, row) = tasks.all(
    () => hold_map(4s),
    () => query_row(500ms, 1s),
    () => paint_cell(1s, 0),
    () => query_row(1500ms, 1s),
  )

  expect row[0]
}

test "a query waits for both of two waiting paints" {
  store.create("m", 8, :meadow, 256)
  (_, _, _, row) = tasks.all(
    () => hold_map(7s),
    () => paint_cell(1s, 0),
    () => paint_cell(each(1s, 1500ms), 1),
    () => query_row(2s, 1s),
  )

  expect row[0] and row[1]
}

test "a query sees every paint that started before it, whoever else is waiting" (
  callers: Callers,
  held: Seconds,
) {
  store.create("m", 8, :meadow, 256)
  _ = tasks.all(
    () => hold_map(Duration.from_seconds(held)),
    () => {
      tasks.map(List.filled_by(callers.size, at => at), at => {
        Caller { start, query_length } = callers[at]
        length = query_length else return paint_cell(Duration.from_seconds(start), at)
        row = query_row(Duration.from_seconds(start), Duration.from_seconds(length))
        for x, other in callers {
          if other.query_length is none and other.start < start { expect row[x] }
        }
      })
    },
  )
}

// From `start`, takes a paint's turn again and again for two minutes, with a short rest between.
fn keep_taking_turns(start: Duration) {
  _ = tasks.sleep(start)
  began = Clock.monotonic()
  while Clock.monotonic() - began < 2m {
    folder = io.Folder.open_to_edit("m")
    held = lock_to_paint(folder, folder.open_to_write("pages", create: false))
    _ = tasks.sleep(1s)
    _ = take held
    _ = tasks.sleep(100ms)
  }
}

test "paints that keep overlapping don't keep a query out" {
  store.create("m", 8, :meadow, 256)
  began = Clock.monotonic()
  _ = tasks.all(
    () => tasks.map([0s, 200ms, 400ms], start => keep_taking_turns(start)),
    () => {
      _ = query_row(2s, 0s)
      expect Clock.monotonic() - began < 90s
    },
  )
}

test "queries still run side by side" {
  store.create("m", 8, :meadow, 256)
  first = store.open("m")
  second = store.open("m")
  expect first.header == second.header
}

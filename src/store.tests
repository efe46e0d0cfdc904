import system { FakeDisk }
import tasks
import ./model { points }

with Fs, Disk, FileInfo, FileControl = FakeDisk.new()

// From `start`, runs one query after another for ten minutes. Each has the map for `length`.
fn keep_querying(start: Duration, length: Duration) {
  _ = tasks.sleep(start)
  began = Clock.monotonic()
  while Clock.monotonic() - began < 10m {
    _map = open("m")
    _ = tasks.sleep(length)
  }
}

// Paints at `start`, and returns how long that took.
fn timed_paint(start: Duration) -> Duration {
  _ = tasks.sleep(start)
  began = Clock.monotonic()
  _ = paint("m", points([(0, 0), (8, 0), (8, 8)]), :scrub)
  Clock.monotonic() - began
}

test "queries that keep overlapping don't keep a paint out" {
  create("m", 8, :meadow, 256)
  (_, _, took) =
    tasks.all(() => keep_querying(0s, 10s), () => keep_querying(5s, 10s), () => timed_paint(6s))

  expect took < 10s
}

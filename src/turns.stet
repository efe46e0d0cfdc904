// The order in which commands get a map.
//
// The folder's lock is what guards the map, but it's given out in no order, and queries that
// overlap could share it for ever. So a paint that's waiting for it marks a place in line, by
// locking one byte of the map's file. A query lets each of those go first. It only looks at the
// places, and holds nothing while it waits, so it can't keep a paint out of the line.
import io
import system { Disk }
import tasks

// The places are past the end of any map, since some systems don't let a locked byte be read.
const first_place = 1 << 60
const end_of_line = 1 << 61

const poll_interval = 5ms

// The folder's lock gives its own notice after as long.
const notice_after = 10s

// Waits until it has the map to itself. Its place is given up on return, when `file` is closed.
pub fn lock_to_paint(folder: io.Folder, take file: io.File) -> io.Lock {
  var place = first_place
  while is_taken(file, place, place + 1) { place += 1 }

  // Two paints may choose the same place. They share it, so neither has to wait to be in line.
  if Disk.lock(file.handle, place, 1, :shared) is :failed(reason) { fail file.error(reason) }
  folder.lock()
}

// Waits for each paint that's in line, and then shares the map with other queries.
pub fn lock_to_query(folder: io.Folder, take file: io.File) -> io.Lock {
  claim never uses files except [files.read, io.Folder.lock]

  // Waiting for the whole line to be empty at once could take for ever, as more paints join it.
  var place = first_place, waited = 0s
  while is_taken(file, place, end_of_line) {
    while is_taken(file, place, place + 1) {
      if tasks.sleep(poll_interval) is not :woke { fail file.error(:canceled) }
      waited += poll_interval
      if waited == notice_after { Log.line("waiting for a paint that's in line for the map") }
    }

    place += 1
  }

  folder.lock(shared: true)
}

fn is_taken(file: io.File, from: Int, to: Int) -> Bool {
  match Disk.is_locked(file.handle, from, to - from) {
    :locked => true
    :unlocked => false
    :failed(reason) => fail file.error(reason)
  }
}

// Reads a polygon or a parcel from a file of closed rings.
import io
import unicode
import ./grid { Point }
import ./polygon { Polygon, Ring }

pub type BadPolygon = not_a_point(position: Int) | not_closed(ring: Int) | too_few_corners

pub fn read(take input: io.Reader) -> Polygon {
  var rings = List<Ring>()
  for corners in take read_rings(input) { rings.push(closed_ring(corners, rings.size + 1)) }

  Polygon.of(rings) else fail BadPolygon.too_few_corners
}

// Coming back to its first corner is all that tells a whole ring from one that was cut short.
fn closed_ring(take corners: List<Point>, number: Int) -> Ring {
  if corners.size < 2 or corners.last() != corners.first() { fail BadPolygon.not_closed(number) }
  if corners.size - 1 < 3 { fail BadPolygon.too_few_corners }
  corners
}

// The corners have spaces or line breaks between them, and the rings have blank lines.
fn read_rings(take input: io.Reader) -> List<List<Point>> {
  var rings = List<List<Point>>(), starts_ring = true, position = 0
  input.each_line(line => {
    if is_blank(line) {
      starts_ring = true
      return
    }

    if starts_ring { rings.push([]) }
    starts_ring = false
    edit ring = rings[rings.size - 1]
    for word in line.words() {
      position += 1
      ring.push(Point.read(word.utf8_lossy()) else fail BadPolygon.not_a_point(position))
    }
  })

  rings
}

// A spreadsheet saves an empty row as a comma.
fn is_blank(line: [u8]) -> Bool { line.utf8() is some(text) and unicode.trim(text) is "" | "," }

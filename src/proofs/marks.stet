// Why each leaf has one mark, which no other has.
part of marks

// The ground of a leaf or a Link.
pub data Place { square: Square, link: Link? }

pub spec fn place_of(node: Tree, square: Square) -> Place? {
  match node {
    :leaf(_) => Place { square, link: none }
    :split(_) => none
    :link(link) => Place { square, link: link.value }
  }
}

pub spec fn is_in_any(rects: [Rect], x: Int, y: Int) -> Bool { rects.any(rect => rect.holds(x, y)) }

// How many marks come before those inside a quarter. With 4, it's all of the Quad's.
pub spec fn marks_before(quad: Quad, at: Int) -> Int {
  4
    + (if at > 0 { 2 * quad.quarters[0].bytes() } else { 0 })
    + (if at > 1 { 2 * quad.quarters[1].bytes() } else { 0 })
    + (if at > 2 { 2 * quad.quarters[2].bytes() } else { 0 })
    + (if at > 3 { 2 * quad.quarters[3].bytes() } else { 0 })
}

// The quarter that a mark belongs to, where the Quad's first mark is 0.
spec fn quarter_with_mark(quad: Quad, mark: Int) -> Int {
  claim 0 <= result < 4

  if 0 <= mark < 4 { return mark }
  Int(mark >= marks_before(quad, 1))
    + Int(mark >= marks_before(quad, 2))
    + Int(mark >= marks_before(quad, 3))
}

spec fn place_at(quad: Quad, square: Square, mark: Int) -> Place? {
  decreases square.side
  claim if result is some(place) { square.rect().encloses(place.square.rect()) }

  if square.side == 1 or mark < 0 { return none }
  at = quarter_with_mark(quad, mark)
  if mark < 4 { return place_of(quad.quarters[at], square.quarter(at)) }
  :split(inner) = quad.quarters[at] else return none
  place_at(inner.value, square.quarter(at), mark - marks_before(quad, at))
}

spec fn layout(quad: Quad, square: Square) -> [Place?] {
  range_list(0, 2 * quad.bytes).map(mark => place_at(quad, square, mark))
}

// The marks from `first` on stand for the Quad's nodes.
pub spec fn is_laid_out(places: [Place?], quad: Quad, square: Square, first: Int) -> Bool {
  0 <= first
    and first + 2 * quad.bytes <= places.size
    and every mark in first..first + 2 * quad.bytes {
      places[mark] == place_at(quad, square, mark - first)
    }
}

// `own` is the node's mark, and `first` is that of its first quarter.
pub spec fn has_marks(places: [Place?], node: Tree, square: Square, own: Int, first: Int) -> Bool {
  match node {
    :split(quad) => is_laid_out(places, quad.value, square, first)
    else => 0 <= own < places.size and places[own] == place_of(node, square)
  }
}

pub proof fn quarter_has_marks(
  places: [Place?],
  quad: Quad,
  square: Square,
  first: Int,
  at: Quarter,
) {
  require square.side > 1, is_laid_out(places, quad, square, first)
  claim has_marks(
    places,
    quad.quarters[at],
    square.quarter(at),
    first + at,
    first + marks_before(quad, at),
  )
}

spec fn are_apart(a: Square, b: Square) -> Bool {
  a.x + a.side <= b.x or b.x + b.side <= a.x or a.y + a.side <= b.y or b.y + b.side <= a.y
}

proof fn places_are_apart(quad: Quad, square: Square, a: Int, b: Int) {
  require a != b
  decreases square.side
  claim if place_at(quad, square, a) is some(one) and place_at(quad, square, b) is some(other) {
    are_apart(one.square, other.square)
  }

  at = quarter_with_mark(quad, a)
  if square.side > 1 and quad.quarters[at] is :split(inner) {
    before = marks_before(quad, at)
    places_are_apart(inner.value, square.quarter(at), a - before, b - before)
  }
}

// The ground of a leaf, or of a Link that hasn't been opened.
spec fn Marks.ground_of(self, mark: Int) -> Square? {
  if 0 <= mark < @places.size and not @first_marks.has(mark) { @places[mark]?.square } else { none }
}

spec fn Marks.link_of(self, mark: Int) -> Link? {
  if 0 <= mark < @places.size and @places[mark] is some(place) { place.link } else { none }
}

spec fn Marks.has_no_overlap(self) -> Bool {
  every a: Size, b: Size {
    if a != b and @ground_of(a) is some(one) and @ground_of(b) is some(other) {
      are_apart(one, other)
    }
  }
}

// A page's places are within its Link's square, which they take over.
proof fn page_adds_no_overlap(before: Marks, after: Marks, mark: Size, quad: Quad, square: Square) {
  require before.has_no_overlap(), before.ground_of(mark) == square
  require after.places == before.places + layout(quad, square)
  require every other: Int {
    after.first_marks.has(other) == (other == mark or before.first_marks.has(other))
  }

  claim after.has_no_overlap()

  first = before.places.size
  prove every a in first..after.places.size {
    if after.ground_of(a) is some(one) {
      place_at(quad, square, a - first) is some(place)
        and place.square == one
        and square.rect().encloses(one.rect())
    }
  }

  prove every a: Size, b: Size {
    if a != b and after.ground_of(a) is some(one) and after.ground_of(b) is some(other) {
      are_apart(one, other)
    }
  } by {
    places_are_apart(quad, square, a - first, b - first)
  }
}

spec fn Marks.has_true_bits(self) -> Bool {
  (every mark: Int {
    if @reached.has(mark) { mark < @places.size and @link_of(mark) is none }
  })
    and every mark in 0..@places.size {
      every x: Int, y: Int {
        if @ground_of(mark) is some(square) and square.rect().has(x, y) {
          @reached.has(mark) == is_in_any(@leaves, x, y)
        }
      }
    }
}

spec fn Marks.has_pages_from(self, shelf: Shelf) -> Bool {
  every mark: Size {
    if @first_marks.get(mark) is some(first) {
      mark < @places.size
        and @places[mark] is some(place)
        and place.link is some(link)
        and shelf.get(link) is some(quad)
        and is_laid_out(@places, quad, place.square, first)
    }
  }
}

spec fn Marks.has_cache_from(self, shelf: Shelf) -> Bool {
  lru.is_well_formed(@cache) and every mark: Size {
    if lru.value_of(@cache, mark) is some(quad) {
      @link_of(mark) is some(link) and shelf.get(link) == quad.value
    }
  }
}

pub spec fn Marks.is_sound(self, shelf: Shelf) -> Bool {
  @used == @places.size
    and @has_no_overlap()
    and @has_true_bits()
    and @has_pages_from(shelf)
    and @has_cache_from(shelf)
}

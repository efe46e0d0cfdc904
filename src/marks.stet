// Remembers which leaves a flood has reached, in one bit each, and keeps the pages that it has
// used.
//
// A node's mark is the position of its four-bit code, counted from its page's first mark. A page
// gets its marks when it's first opened, and is known by the mark of the Link that leads to it.
part proofs/marks

import bitset { BitSet }
import lru { Lru }
import ./grid { Quarter, Rect, Square }
import ./ground { Shelf, pages_agree_with }
import ./pages
import ./tree { Link, Quad, Tree }

pub const root_mark = 0

pub type Marks {
  reached: BitSet = BitSet.new(),
  first_marks: Map<Size, Size> = Map(),
  used: Size = 1,
  cache: Lru<Size, Frozen<Quad>>,

  pub readonly places: ProofOnly<List<Place?>>,                 // what each mark stands for
  pub readonly leaves: ProofOnly<List<Rect>> = proof_only([]),  // those that have been reached
}

// `cache_bytes` is how much of the tree stays in memory, by its size on disk.
pub fn Marks.new(root: Tree, whole: Square, cache_bytes: Size) -> Marks {
  claim result.places == [place_of(root, whole)] and result.leaves.is_empty()
  claim every shelf: Shelf { result.is_sound(shelf) }

  Marks { cache: Lru.new(cache_bytes, cache_bytes), places: proof_only([place_of(root, whole)]) }
}

// Returns whether this is the first time that the leaf with this mark has been reached.
pub fn Marks.reach(edit self, mark: Size, leaf: Square) -> Bool {
  claim @places == old @places
  claim @leaves == if result { old @leaves + [leaf.rect()] } else { old @leaves }

  // No leaf is taken for another, and none is new twice.
  claim every shelf: Shelf {
    if (old self).is_sound(shelf)
        and @places.get(mark) == some(some(Place { square: leaf, link: none })) {
      @is_sound(shelf) and every x: Int, y: Int {
        if leaf.rect().has(x, y) { result == not is_in_any(old @leaves, x, y) }
      }
    }
  }

  is_new = @reached.add(mark)
  if is_new { @leaves = proof_only(@leaves + [leaf.rect()]) }
  is_new
}

// Returns the Quad of the Link with this mark, and its page's first mark.
pub fn Marks.open(edit self, mark: Size, link: Link, square: Square) -> (Frozen<Quad>, Size) {
  claim (old @places).is_prefix_of(@places) and @leaves == old @leaves
  claim every shelf: Shelf {
    if succeeds
        and pages_agree_with(shelf)
        and (old self).is_sound(shelf)
        and (old @places).get(mark) == some(some(Place { square, link })) {
      @is_sound(shelf)
        and shelf.get(link) == result.0.value
        and is_laid_out(@places, result.0.value, square, result.1)
    }
  }

  quad = @load(mark, link)
  if not @first_marks.has(mark) { @add_page(mark, quad.value, square) }
  (quad, @first_marks[mark])
}

fn Marks.load(edit self, mark: Size, link: Link) -> Frozen<Quad> {
  claim @places == old @places and @leaves == old @leaves
  claim every shelf: Shelf {
    if succeeds
        and pages_agree_with(shelf)
        and (old self).is_sound(shelf)
        and (old self).link_of(mark) == link {
      @is_sound(shelf) and shelf.get(link) == result.value
    }
  }

  if @cache.get(mark) is some(cached) { return cached }
  loaded = Frozen.of(pages.load(link))
  _ = @cache.put(mark, loaded, loaded.bytes)
  loaded
}

fn Marks.add_page(edit self, mark: Size, quad: Quad, square: Square) {
  proved require not @first_marks.has(mark)
  claim (old @places).is_prefix_of(@places) and @leaves == old @leaves
  claim every shelf: Shelf {
    if (old self).is_sound(shelf)
        and (old self).ground_of(mark) == square
        and (old self).link_of(mark) is some(link)
        and shelf.get(link) == quad {
      @is_sound(shelf)
    }
  }

  @first_marks[mark] = @used
  @used += 2 * quad.bytes
  @places = proof_only(@places + layout(quad, square))
  prove if (old self).has_no_overlap() and (old self).ground_of(mark) == square {
    @has_no_overlap()
  } by {
    page_adds_no_overlap(old self, self, mark, quad, square)
  }
}

// The kinds of ground, and counts of them.

// A cover's position here is its code on disk, so add new ones at the end.
pub type Cover = meadow | woodland | wetland | scrub

// How many cells have each cover.
pub data Areas { meadow: Int = 0, woodland: Int = 0, wetland: Int = 0, scrub: Int = 0 }

pub fn Areas.only(cover: Cover, cells: Int) -> Areas {
  claim every other: Cover {
    result.of(other) == if other == cover { cells } else { 0 }
  }

  match cover {
    :meadow => Areas { meadow: cells }
    :woodland => Areas { woodland: cells }
    :wetland => Areas { wetland: cells }
    :scrub => Areas { scrub: cells }
  }
}

pub fn Areas.of(self, cover: Cover) -> Int {
  match cover {
    :meadow => @meadow
    :woodland => @woodland
    :wetland => @wetland
    :scrub => @scrub
  }
}

pub fn Areas.total(self) -> Int { @meadow + @woodland + @wetland + @scrub }

pub fn Areas.plus(self, other: Areas) -> Areas {
  claim every cover: Cover { result.of(cover) == @of(cover) + other.of(cover) }

  Areas {
    meadow: @meadow + other.meadow,
    woodland: @woodland + other.woodland,
    wetland: @wetland + other.wetland,
    scrub: @scrub + other.scrub,
  }
}

expect Areas.only(:scrub, 3).plus(Areas.only(:meadow, 4)) == Areas { meadow: 4, scrub: 3 }
expect Areas { meadow: 1, woodland: 2, wetland: 4, scrub: 8 }.total() == 15

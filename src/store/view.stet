// Clips a map to a parcel, in memory, so that the walks for patches needn't know about parcels.
part of store

// A map as a walk for one cover sees it, which has that cover only inside any parcel. The pages
// along the parcel's edge are its own, and the rest are the map's.
type View { map: read Store, scratch: Scratch, root: Tree }

View is Pages {
  fn read(self, number: u32) -> List<u8> { @scratch.page(number) else @map.read(number) }
}

fn Store.view(self, parcel: Polygon?, cover: Cover) -> View {
  var scratch = Scratch(@header)
  rings = parcel else return View { map: self, scratch, root: @header.root }
  root = with Pages = self, PageChanges = edit scratch {
    painting.clip(@header.root, @header.side, rings, cover)
  }

  View { map: self, scratch, root }
}

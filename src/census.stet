// Finds every patch of a cover in one sweep over the tree, which reads no page twice.
//
// The order of the quarters puts each leaf after all that's north and west of it. So a leaf only
// has to join the patches on those two sides, and the leaves on its other sides will join it in
// turn.
import ./cover { Cover }
import ./frontier { Frontier }
import ./grid { Side, Square }
import ./labels { Extent, Labels }
import ./pages
import ./tree { Quad, Tree }

type Sweep { cover: Cover, frontier: Frontier = Frontier.new(), labels: Labels = Labels.new() }

// The largest comes first, and ties go by first cell.
pub fn patches(root: Tree, side: Side, cover: Cover) -> List<Extent> {
  var sweep = Sweep { cover }
  sweep.visit(root, Square { x: 0, y: 0, side })
  var found = sweep.labels.extents()
  found.sort_by(patch => (-patch.cells, patch.first.y, patch.first.x))
  found
}

fn Sweep.visit(edit self, node: Tree, square: Square) {
  if node.plainly_lacks(@cover) { return @skip(square) }
  match node {
    :leaf(_) => @fill(square)
    :split(quad) => @visit_quad(quad.value, square)
    :link(link) => @visit_quad(pages.load(link.value), square)
  }
}

fn Sweep.visit_quad(edit self, quad: Quad, square: Square) {
  for at, node in quad.quarters { @visit(node, square.quarter(at)) }
}

// Passes a square that has none of the cover.
fn Sweep.skip(edit self, square: Square) {
  @frontier.move_to(square)
  while @frontier.take_label() is not none {}
}

// Passes a leaf that has the cover.
fn Sweep.fill(edit self, leaf: Square) {
  @frontier.move_to(leaf)
  label = @frontier.take_label() else return @frontier.put_label(@labels.start(leaf.rect()))
  @labels.grow(label, leaf.rect())
  while @frontier.take_label() is some(other) { @labels.merge(label, other) }
  @frontier.put_label(label)
}

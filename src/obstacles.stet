// The ground that isn't open: every parcel on the map but the roads. These outlines are never
// checked, so they may cross themselves, overlap or run either way around.
import ./edges { Edge }
import ./gml { Polygon, Positions }
import ./grid { Bounds, Point, Unit }
import ./spatial { Index }

// One ring of the polygon that's at this position on the map.
data Fence { polygon: Size, is_hole: Bool, edges: List<Edge>, bounds: Bounds, index: Index }

pub type Obstacles { fences: List<Fence>, index: Index }

// The ring is closed if it wasn't, and any corner that's off the grid is left out.
fn edges_around(positions: Positions, unit: Unit) -> List<Edge> {
  corners =
    positions.chunks(2).filter_map(position => Point.nearest(position[0], position[1], unit))
  List
    .filled_by(corners.size, at => Edge { from: corners[at], to: corners[(at + 1) % corners.size] })
    .filter(edge => edge.from != edge.to)
}

pub fn Obstacles.new(polygons: [Polygon], unit: Unit) -> Obstacles {
  var fences = List<Fence>()
  for polygon, drawn in polygons {
    for ring, positions in drawn.rings {
      edges = edges_around(positions, unit)
      if edges.is_empty() { continue }

      var bounds = edges[0].bounds()
      for edge in edges { bounds = bounds.joined(edge.bounds()) }
      index = Index(edges.map(edge => edge.bounds()))
      fences.push(Fence { polygon, is_hole: ring > 0, edges, bounds, index })
    }
  }

  index = Index(fences.map(fence => fence.bounds))
  Obstacles { fences, index }
}

fn Fence.edges_near(self, target: Bounds) -> List<Edge> {
  @index.meeting(target).map(at => @edges[at])
}

// The edges whose bounds meet the target.
pub fn Obstacles.edges_near(self, target: Bounds) -> List<Edge> {
  @index.meeting(target).flat_map(at => @fences[at].edges_near(target))
}

// This counts turns and not crossings, so ground that a faulty ring goes around twice is inside it.
fn Fence.goes_around(self, point: Point) -> Bool {
  var turns = 0
  for edge in @edges_near(Bounds.between(point, Point { ..point, x: grid.max_coordinate })) {
    if edge.from.y <= point.y < edge.to.y and edge.turn(point) > 0 { turns += 1 }
    if edge.to.y <= point.y < edge.from.y and edge.turn(point) < 0 { turns -= 1 }
  }

  turns != 0
}

// Whether the point is in no parcel. One that's on an outline may be taken for either side of it.
pub fn Obstacles.is_open(self, point: Point) -> Bool {
  around = @index.meeting(Bounds.between(point, point)).filter(at => @fences[at].goes_around(point))
  around.all(at => {
    around.any(other => @fences[other].is_hole and @fences[other].polygon == @fences[at].polygon)
  })
}

// Sets up a review for the other tests, with no files.
import ./borders
import ./county { County }
import ./gml { Feature, Polygon }
import ./house_lots { HouseLots }
import ./obstacles { Obstacles }
import ./review { Review }
import ./roads { RoadWidth, Roads }
import ./roll { Roll }

// The map is in meters, and each of the roll's rows is a parcel, its status and its farm.
pub fn review_of(
  features: [Feature],
  rows: Str,
  road_width: RoadWidth? = none,
  lots: HouseLots? = none,
) -> Review {
  board = Roll.read("parcel,status,farm\n{rows}")
  in_the_way = features.filter(feature => not board.roads.has(feature.id)).flat_map(polygons_of)
  roads = road_width.map(width => Roads(width, :meters, Obstacles(in_the_way, :meters)))
  Review.of(County(copy features, :meters), board, borders.default_tolerance, roads, lots)
}

fn polygons_of(feature: Feature) -> List<Polygon> {
  :drawn(polygons) = feature.shape else panic("a test's features can be read")
  polygons
}

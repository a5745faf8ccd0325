// Reads features from GML. gml.py answers the port, with xml.etree.ElementTree. It only takes the
// XML apart, and every check of a shape is made in Stet.

// The outer ring comes first. Each ring is x, y, x, y and so on, in the map's own units.
pub data Polygon { rings: List<Positions> }
pub type Positions = List<F64> where it.size % 2 == 0

// One bad feature doesn't spoil the file. The reason completes the words "The outline …".
pub type Shape = drawn(List<Polygon>) | unreadable(Text)

// `systems` has the names of the coordinate systems that the feature is said to be in, if any.
pub data Feature { id: Text, systems: List<Text>, shape: Shape }

// `obstacles` are the polygons of every feature but the roads, each as far as it can be read.
pub data Contents { features: List<Feature>, obstacles: List<Polygon> }

pub data BadXml { message: Text }

// Takes a file a piece at a time, and forgets each feature's XML once it's read. It keeps just the
// wanted features, unless obstacles are read. Then every outline but the roads' is in memory.
pub foreign type Reader

pub port Gml {
  // Only the features whose ids are wanted are returned. With no `id_field`, a feature's id is its
  // gml:id or fid. Obstacles are only read if there's a list of roads, even an empty one.
  Reader.open(id_field: Text?, wanted: [Text], roads: List<Text>?) -> Reader
  Reader.feed(edit self, chunk: [u8]) fails BadXml
  Reader.finish(take self) -> Contents fails BadXml
}

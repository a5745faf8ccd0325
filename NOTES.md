# Notes

## Open questions
1. **Does a hole cut the land apart if one corner is a little across the boundary, and another stops
   short of it by less than the tolerance?** Only if that's by under 1 mm. A wider neck of land is
   accepted when no corner is across, so it is here too. On a map that's given to the centimeter, a
   hole that was drawn to cut the land apart may be scored.

## Rules that must always hold
1. Parcels that touch only at a corner are never neighbors, whatever wedge of open ground lies between
   them. "Touching", below, says what a corner is.
2. A shared border counts in full, even where the two parcels' corners don't coincide.
3. A shared border has the same length from either side.
4. A hole is never counted as part of a farm's area.
5. An outline that crosses itself is sent back, and gets no score.
6. A farm's block is exactly the protected land that's connected to it by shared borders and, with
   `--road-width`, by neighbors across a road. No other applicant counts toward it.
7. No part of a farm's boundary counts twice toward its frontage.
8. Land never counts as across a road where another parcel lies between, apart from the tolerance, or
   where it's farther than the width allows.
9. Being neighbors across a road, and the length of it, are the same from either side.
10. A road is never part of any area.
11. Without `--house-lot`, no hole is a house lot. With it, a hole that's larger counts as it does
    without.
12. A sheet's boundary and the rims left out add up to its boundary without `--house-lot`, apart from
    rounding.
13. `--house-lot` never lowers a farm's score.
14. An overlap that's wider than the tolerance, or a gap of up to 10 cm that costs a meter of border, is
    reported wherever the corners fall along the two sides.

## Other rules
### Scores and borders
- The score is the percentage of a farm's boundary that's protected frontage. A tie goes to the farm
  that makes the larger block.
- **Touching.** A corner within the tolerance (2 mm) of a line is on it, and a contact under five
  tolerances long is a corner, however many edges it's drawn in. Both are measured along the map's
  axes, so they're up to 1.42 times as much on a slant. A border that's drawn in very short edges may
  run on past its end by about a tolerance.
- A shared border has no least frontage. So a very sharp wedge can count as one, as README.md says.
- The pieces of one parcel connect only as any other pieces do, so a farm may create two blocks.
- If a border's two sides aren't drawn quite alike, its length is the shorter side's. But frontage is
  measured on the farm's side, like the boundary that it's a share of. At `--tolerance 1000`, a side
  that zigzags by 0.9 m along a straight border of 100 m has 134.54 m of frontage.
- A farm's boundary includes the rims of its holes, other than house lots, and leaves out the lines
  between its own parcels.
- If two parcels of one farm overlap, the application is sent back. Any other overlap on the roll is
  still scored, with a warning. It doesn't make two parcels neighbors, and counts twice in a block
  that has both.
- An overlap that's no wider than the tolerance doesn't count, unless one outline copies the other.
  One that tapers is judged by its widest part.
- A gap of up to 10 cm that costs a meter or more of border gets a warning, and isn't counted. That
  includes the tip of a wedge, even if another parcel fills it. Its length is all along which two
  pieces are at most 10 cm apart, on the shorter side, less any that counts as a border.
- A contact that a wide tolerance takes for a corner isn't a gap, even if it's over a meter long.
- For a farm that would be in several blocks, the summary and the ranking use the largest. Farms
  whose scores and blocks are printed alike are tied, and are in order of name.
- Blocks are numbered in the order of the roll, so a number may change when the roll does.

### Roads
These apply only with `--road-width W`.
- Open ground is ground in no parcel on the map, other than those with the status `road`. Where a road
  overlaps another parcel, that parcel is still in the way.
- Every feature with a polygon is taken for a parcel, and is in the way, even if it has no id.
- A point on a piece's outline faces another piece if a line straight out from it reaches that piece
  over open ground alone, after more than 10 cm and at most W plus the tolerance. Outline that's on a
  shared border faces nothing.
- Two pieces are neighbors across a road when each faces the other along at least W in all, unless
  they touch or overlap without sharing a border. That length is compared to the nearest millimeter,
  with W rounded down to one. It's measured on the grid, so on a slant just W may fall short.
- The rule about corners applies to each two pieces, as it does for borders. So a parcel with one piece
  at a farm's corner and another across the road from it is that farm's neighbor.
- Neighbors across a road connect blocks as a shared border does. Outline that faces a protected one
  is frontage, and outline that faces one in the same farm is left out of its boundary.
- A sheet has a separate row for a neighbor across a road. For each two pieces, its length is the
  shorter of the two sides that face. If lengths are printed alike, a shared border goes before a road.
- An outline that's within the tolerance of another's roadside is on that roadside, and neither hides
  the other. So a tax parcel doesn't hide an easement that's drawn on it, and a strip along a roadside
  is only in the way if it's wider than the tolerance. An outline that's farther behind is hidden.
- That includes the first bit of a slanted side that runs back from a roadside. So a wider tolerance
  can add a few times itself to the length across a road, at each such corner.
- However wide the tolerance, the point halfway across a road has to be open ground.
- A faulty parcel is in the way as far as it can be read. Each ring is closed through the positions
  that can be read, with straight lines for arcs. All of its lines are in the way, and so is all that
  its outer rings go around, less the holes that can be read.
- A `posList` with a number missing is in the way as far as its numbers make whole positions, taken in
  order from the start. A hole with a number missing can't be read, so it isn't open ground.
- A gap's warning is measured along the axes, and facing at right angles. So on a slant, a gap of 10
  to 14 cm may both get the warning and count as a road.

### House lots
These apply only with `--house-lot AREA`.
- A house lot is a hole in one piece of an applicant's parcel whose area, rounded as the report rounds
  areas, is at most AREA. Each hole is judged by itself, and by all that its ring goes around, whatever
  lies in it. A hole that touches another ring at a point is still a hole.
- A lot that's cut from a farm's edge, or lies between two of its pieces, isn't a hole.
- A house lot's rim is taken off the boundary, and the score and the ranking come from what remains.
- The part of a house lot's rim that's protected frontage, as around a protected cemetery, stays in
  both the boundary and the frontage, whether it's on a border or across a road.
- The row `House lot rims` has all that was taken off, without the outline that was already left out.
  There's no row if that would be printed as 0.00.
- The outline of a farm's own piece that lies in a house lot isn't the lot's rim, and still counts.
- AREA is written in digits, with at most three after the point. So `2.0000` and `1e1` are refused.

### The roll and the map
- Only the protected and applicant parcels on the roll are checked. Ids match exactly, apart from
  spaces around them.
- Headings, statuses and farms' names match whatever their case, and a farm is shown as it's first
  spelled. A parcel with no farm is an application by itself, under its id. Any other column is
  ignored, even one that's headed `farm name`.
- A parcel that's on the roll twice, even as a road, or has an unknown status, stops the run. So does
  a map that has none of the roll's protected or applicant parcels, or has them in two coordinate
  systems.
- The map's coordinate system is trusted, unless it's a well-known code for degrees or Mercator, or
  most of the rings look like degrees. There's no list of accepted systems, so another projection that
  stretches areas goes unnoticed, and so do a few parcels in degrees that name no system.
- Features with the same id are pieces of one parcel. All of their polygons count, and any points,
  lines and heights are ignored. A surface that can't be read, or a feature that has a link and no
  polygon, makes its parcel faulty. Beside a polygon, a link in one of the county's own properties
  is taken not to be land.
- A `posList` with heights needs `srsDimension` on it or its geometry. One on an envelope isn't used.
- Outlines are checked after rounding. A ring may not touch itself or double back, and that's judged
  exactly. A hole may touch other rings at single points, unless that cuts the land apart.
- A hole whose corner is across another ring by no more than the tolerance only touches it there, and
  the same goes for a corner of that ring which is across the hole. A hole that crosses by more, or
  that also runs along that ring within the tolerance, is sent back.
- If the nearest point of the grid would put a sound hole's corner across another ring, the corner is
  rounded the other way. One that's drawn a millimeter or more across is measured where it's drawn.
- A corner that stops short of a ring doesn't touch it. But in a piece that has a corner across, one
  that's under 1 mm short does, so rounding can't excuse a crossing hole that cuts the land apart.
- If any parcel of an application is faulty or isn't on the map, the whole application is sent back,
  with the first fault found in each such parcel.
- A faulty or missing protected parcel is in no block, and every scored sheet warns of that.

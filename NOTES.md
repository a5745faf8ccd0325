# Notes

## Rules that must always hold
1. Parcels that touch only at a corner are never neighbors, whatever wedge of open ground lies between
   them. README.md says what a corner is.
2. A shared border counts in full, even where the two parcels' corners don't coincide.
3. Whether two pieces are neighbors, and the length of the border or the road between them, are the
   same from either side.
4. A hole is never part of a farm's area, and a road is never part of any area.
5. An outline that crosses itself is sent back, and gets no score.
6. A farm's block is exactly the protected land that's connected to it by shared borders and, with
   `--road-width`, by neighbors across a road. No other applicant counts toward it.
7. No part of a farm's boundary counts twice toward its frontage.
8. Land never counts as across a road where another parcel lies between, apart from the tolerance, or
   where it's farther than the width allows.
9. `--house-lot` never lowers a farm's score. A sheet's boundary and the rims left out add up to its
   boundary without that option, apart from rounding.
10. An overlap that's wider than the tolerance, or a gap of up to 10 cm that costs a meter of border, is
    reported wherever the corners fall along the two sides.

## Other rules
These are the rules that neither SPEC.md nor README.md gives.

### Borders and blocks
- **The tolerance** is measured along the map's axes, so it's up to 1.42 times as much on a slant. A
  contact is judged as a whole, however many edges it's drawn in. A border that's drawn in very short
  edges may run on past its end by about a tolerance.
- **Pieces.** Each two pieces are judged by themselves, even if they're of one parcel. So a farm may
  create two blocks, and the summary then shows the largest. A parcel with one piece at a farm's corner
  and another across the road from it is that farm's neighbor.
- **The boundary** leaves out the lines between a farm's own pieces, and any outline that faces one of
  them across a road.
- **Lengths.** Where two sides of a border or a road differ, a neighbor's row has the shorter, for each
  two pieces. But frontage is measured on the farm's side, like the boundary that it's a share of. At
  `--tolerance 1000`, a side that zigzags by 0.9 m along a straight border of 100 m has 134.54 m of
  frontage. If two rows' lengths are printed alike, a shared border goes before a road.
- Blocks are numbered in the order of the roll, so a number may change when the roll does.

### Overlaps and gaps
- **An overlap** is judged by its widest part. One that's no wider than the tolerance doesn't count,
  unless one outline copies the other. If two parcels of one farm overlap, the application is sent back.
  Any other overlap on the roll is still scored, with a warning. It doesn't make two parcels neighbors,
  and counts twice in a block that has both.
- **A gap** isn't counted as a border. Its length is all along which two pieces are at most 10 cm apart,
  on the shorter side, less any that counts as a border. A contact that a wide tolerance takes for a
  corner isn't a gap, even if it's over a meter long. The 10 cm are measured along the axes, and a road
  at right angles. So on a slant, a gap of 10 to 14 cm may both get the warning and count as a road.

### Holes
- **Touching.** Outlines are checked after rounding. A ring may not touch itself or double back, and
  that's judged exactly. A hole may touch other rings at single points, unless that cuts the land apart.
  A corner of either ring that's across the other by no more than the tolerance only touches it. A hole
  that crosses by more, or that also runs along that ring within the tolerance, is sent back.
- **Stopping short.** A corner that stops short of a ring doesn't touch it, unless it's under 1 mm short
  and its piece has a corner across. So rounding can't excuse a crossing hole that cuts the land apart,
  but a hole with one corner across the boundary and another 1 mm or more short of it is scored.
- **Rounding.** If the nearest point of the grid would put a sound hole's corner across another ring,
  the corner is rounded the other way. One that's drawn a millimeter or more across is measured where
  it's drawn.

### Roads
These apply only with `--road-width W`.
- **Facing.** Outline that's on a shared border faces nothing. The length that faces is compared to the
  nearest millimeter, with W rounded down to one. It's measured on the grid, so on a slant just W may
  fall short.
- **Roadsides.** An outline that's within the tolerance of another's roadside is on that roadside, and
  neither hides the other. One that's farther behind is hidden, so a strip along a roadside is in the way
  only if it's wider than the tolerance. The first bit of a slanted side that runs back from a roadside
  is on it too, so a wider tolerance can add a few times itself to the length at each such corner.
  However wide the tolerance, the point halfway across a road has to be open ground.
- Where a road overlaps another parcel, that parcel is still in the way.
- **A faulty parcel's** rings are closed through the positions that can be read, with straight lines for
  arcs. A `posList` with a number missing is read from its start, as far as its numbers make whole
  positions. All of the parcel's lines are in the way, and so is all that its outer rings go around,
  less the holes that can be read. A hole with a number missing can't be, so it isn't open ground.

### House lots
These apply only with `--house-lot AREA`.
- Each hole is judged by itself, and by all that its ring goes around, whatever lies in it or touches it
  at a point. The outline of a farm's own piece that lies in a house lot isn't the lot's rim, and counts.
- A rim that faces protected land across a road stays in the boundary and the frontage, as one on a
  border does.
- The row `House lot rims` has all that was taken off, without the outline that was already left out.
  There's no row if that would be printed as 0.00.
- AREA is written in digits, with at most three after the point. So `2.0000` and `1e1` are refused.

### The roll and the map
- Only the protected and applicant parcels on the roll are checked. Ids match exactly, apart from
  spaces around them.
- Headings, statuses and farms' names match whatever their case, and a farm is shown as it's first
  spelled. A parcel with no farm is an application by itself, under its id. Any other column is
  ignored, even one that's headed `farm name`.
- A parcel that's on the roll twice, even as a road, or has an unknown status, stops the run. So does
  a map that has none of the roll's protected or applicant parcels, or has them in two coordinate
  systems.
- The map's coordinate system is trusted, unless it's a well-known code for degrees or Mercator, or
  most of the rings look like degrees. There's no list of accepted systems, so another projection that
  stretches areas goes unnoticed, and so do a few parcels in degrees that name no system.
- Features with the same id are pieces of one parcel. All of their polygons count, and any points,
  lines and heights are ignored. A surface that can't be read, or a feature that has a link and no
  polygon, makes its parcel faulty. Beside a polygon, a link in one of the county's own properties
  is taken not to be land.
- A `posList` with heights needs `srsDimension` on it or its geometry. One on an envelope isn't used.
- If any parcel of an application is faulty or isn't on the map, the whole application is sent back,
  with the first fault found in each such parcel. A faulty or missing protected parcel is in no block,
  and every scored sheet warns of that.

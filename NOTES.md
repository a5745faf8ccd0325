# Notes

## Open questions
SPEC.md is a short brief, so these were decided without the owner.

1. **What is the score?** The brief mentions one but gives no formula. It's the percentage of a
   farm's boundary that borders protected land. A tie goes to the farm that makes the larger block.
2. **Who says what's protected, and who has applied?** A county's map doesn't, so the board lists
   both in a CSV file, the roll. One application may cover several parcels.
3. **How close is touching?** Rounding moves a corner off a slanted line that it lay on, so an exact
   test would lose real borders. A corner within 2 mm of a line is on it, and a contact under 1 cm
   long is a corner, however many edges it's drawn in. Both are measured along the map's axes, so
   they're up to 1.42 times as much on a slant. A border that's drawn in very short edges may run on
   past its end by about a tolerance.

   **This bends the brief's rule about corners.** A wedge of land between two parcels is a border
   where it's under 2 mm wide from one corner to another at least 1 cm on, since on the grid that
   looks just like a real border. So two parcels that meet at one point, at a slope of 1 in 1,000,
   are neighbors if either has a corner 1 m along the wedge, and there may be no warning. So are a
   line and a curve of radius 400 m that touches it, if the curve is drawn in 1 m edges. A border that
   ends in such a wedge is longer by that much, and a wider tolerance takes in blunter wedges. Should
   the board set a least frontage, such as 5 m? That would drop most of these, and real borders that
   are as short.
4. **Does land connect across a road, or between the separate pieces of one parcel?** No. Only a
   shared border connects, so a farm in two pieces may create two blocks.
5. **What if two parcels overlap?** Within one farm, the application is sent back. Otherwise it's
   still scored, and its sheet has a warning, whether the other parcel is protected or has applied.
   Overlapping land doesn't make two parcels neighbors, and counts twice in a block that has both.
6. **Whose side of a border is frontage?** If a border's two sides aren't drawn quite alike, its
   length is the shorter side's. But frontage is measured on the farm's side, like the boundary that
   it's a share of. At `--tolerance 1000`, a side that zigzags by 0.9 m along a straight border of
   100 m has 134.54 m of frontage. The alternative is to add up the borders, and then a farm that's
   wholly enclosed could score under 100.
7. **Should the map's coordinate system be trusted?** It is, unless it's a well-known code for
   degrees or Mercator, or most of the rings look like degrees. So another projection that stretches
   areas goes unnoticed, and so do a few parcels in degrees that name no system. The alternative is
   to accept only a list of the county's own systems.

## Rules that must always hold
1. Parcels that touch only at a corner are never neighbors. Question 3 says what a corner is.
2. A shared border counts in full, even where the two parcels' corners don't coincide.
3. A shared border has the same length from either side.
4. A hole is never counted as part of a farm's area.
5. An outline that crosses itself is sent back, and gets no score.
6. A farm's block is exactly the protected land that's connected to it by shared borders. No other
   applicant counts toward it.
7. No part of a farm's boundary counts twice toward its frontage.

## Other rules
- Only the parcels on the roll are checked. Ids match exactly, apart from spaces around them.
- Headings, statuses and farms' names match whatever their case, and a farm is shown as it's first
  spelled. A parcel with no farm is an application by itself, under its id. Any other column is
  ignored, even one that's headed `farm name`.
- A parcel that's on the roll twice, or has an unknown status, stops the run. So does a map that has
  none of the roll's parcels, or has them in two coordinate systems.
- Features with the same id are pieces of one parcel. All of their polygons count, and any points,
  lines and heights are ignored. A surface that can't be read, or a feature that has a link and no
  polygon, makes its parcel faulty. Beside a polygon, a link in one of the county's own properties
  is taken not to be land.
- A `posList` with heights needs `srsDimension` on it or its geometry. One on an envelope isn't used.
- Outlines are checked after rounding, and exactly. A ring may not touch itself or double back. A
  hole may touch other rings at single points, unless that cuts the land apart.
- If any parcel of an application is faulty or isn't on the map, the whole application is sent back,
  with the first fault found in each such parcel.
- A faulty or missing protected parcel is in no block, and every scored sheet warns of that.
- A farm's boundary includes the rims of its holes, and leaves out the lines between its own parcels.
- An overlap that's no wider than the tolerance doesn't count, unless one outline copies the other.
- A gap of up to 10 cm that costs a meter or more of border gets a warning, and isn't counted. That
  includes the tip of a wedge, even if another parcel fills it.
- For a farm that would be in several blocks, the summary and the ranking use the largest. Farms
  that tie on score and block are in order of name.
- Blocks are numbered in the order of the roll, so a number may change when the roll does.

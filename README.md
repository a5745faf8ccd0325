# Protected Farmland Neighbors

A farmland preservation board favors farms that adjoin land that's already protected. This command
reads a county's parcel map and the board's roll, and shows which applicant farms would join or
enlarge blocks of protected land.

Each application gets a sheet with its area, its protected frontage, the block that it would create,
and a score. The score is the percentage of the farm's boundary that's protected frontage. Farms are
ranked by score, then by their largest block, and then by name. An application with a faulty outline
is sent back for correction, and gets no score.

## Scoring the applications
To build the program, you need Stet, Python 3.11 or later and a C compiler. These commands build it
and score the sample county. If you move the program, keep the whole `out` folder together.

    stet release -o out/farmland
    out/farmland sample/county.gml sample/roll.csv --units survey-feet --id-field PIN

The second prints [sample/report.txt](sample/report.txt), and exits with 1 because a farm is sent
back. The report begins with this summary, and goes on with each farm's sheet and today's blocks.

    == Applications ==
    Farm            Score          Area     Frontage          Block  If accepted
    Miller Farm      40.6  49.094 acres  2,750.82 ft  170.852 acres  joins B1 + B2
    Stoltz Dairy     14.6  28.099 acres    660.00 ft  108.099 acres  enlarges B1
    Corner Orchard    0.0  40.000 acres      0.00 ft   40.000 acres  stands alone
    Twin Fields         -             -            -              -  sent back

**The map** is a feature collection in GML 2, 3.1 or 3.2, in a flat coordinate system such as State
Plane or UTM. Its positions are rounded onto a grid of millimeters.

**The roll** is a CSV file in UTF-8, like [sample/roll.csv](sample/roll.csv). Each row has a `parcel`
and its `status`, which is `protected`, `applicant` or `road`. Applicants with the same `farm` are one
application, and that column is optional.

A parcel may be in several pieces. Two pieces are **neighbors** if they share a border or, with
`--road-width`, face each other across a road. Touching at a corner isn't enough. A **block** is
protected land that's connected by a chain of neighbors. The report points out pieces that overlap,
and those that miss a meter or more of border by a gap of up to 10 cm. [NOTES.md](NOTES.md)
has the finer rules.

The program exits with 0 if all is well, and with 1 if the report has a correction or a warning in it.
It exits with 2 if the input can't be used, and with 3 if the report couldn't be written, or 141 if
that's for a closed pipe.

## Options
| Option | Meaning |
|-|-|
| `--units` | This is the map's unit, which is `meters`, `feet` or `survey-feet`. It's required, since a wrong guess would spoil every figure. Areas are in hectares for meters, and otherwise in acres. |
| `--id-field NAME` | This names the property or attribute that has a parcel's id. The default is its `gml:id`, or else its `fid`. |
| `--tolerance MM` | A corner may be this many millimeters from a line and still be on it. The default is 2. |
| `--road-width W` | This is the widest road to look across, in the map's units. Without it, only a shared border counts. |
| `--house-lot AREA` | This is the largest hole to treat as a house lot, in the report's hectares or acres. Without it, every hole's rim is boundary. |

**The tolerance** also applies to a roadside, and to a hole's corner that's across its boundary. A
contact that reaches less than five times the tolerance, both east to west and north to south, is a
corner and not a border.

**Roads.** With `--road-width`, a point on an outline faces the land that's straight out from it over
open ground, more than 10 cm away and at most W plus the tolerance. Open ground is ground in no parcel
on the map. Every parcel is in the way, on the roll or not, and a faulty one as far as it can be read.
So if the county draws its roads as parcels, give them the status `road`.

Two pieces are neighbors across a road when each faces the other along at least W in all, unless they
touch or overlap without sharing a border. Such neighbors join blocks and give frontage as a shared
border does, and have a row of their own, such as `800.00 m with 101 in B1, across a road`. A road adds
no area. An easement that's drawn on a tax parcel isn't hidden by it, so long as it's within the
tolerance of the same roadside.

**House lots.** With `--house-lot`, a hole in one piece of an applicant's parcel is a house lot if its
area, rounded as the report rounds areas, is at most AREA. Its rim is taken off the boundary, so it
doesn't count against the score, and the sheet has a row such as `House lot rims  1,188.00 ft left out`.
Any part of the rim that's protected frontage still counts as both boundary and frontage.

## Limits
### Maps and borders
- A map in degrees or Web Mercator is refused. An outline with arcs, or with links to geometry
  elsewhere, is sent back.
- **A coarse map needs a wider tolerance,** which may be from 1 to 1000. Use `--tolerance 20` for a map
  that's only given to the centimeter. A map that's given to 0.01 ft needs `--tolerance 5`. At the
  default, an easement on a tax parcel lost some of its frontage at 4 of 300 angles. At 5, it lost none
  in 500.
- **A wedge that's sharper than about 1 in 10 gets the warning for a gap,** even if another parcel fills
  it.
- **A very sharp wedge can count as a border.** That happens where it's narrower than the tolerance from
  one corner to another at least five tolerances on, since on the grid that looks just like a real
  border. So two parcels that meet at one point, at a slope of 1 in 1,000, are neighbors if either has a
  corner 1 m along the wedge. So are a line and a curve of radius 400 m that touches it, if the curve is
  drawn in 1 m edges. A border that ends in such a wedge is longer by that much, and a wider tolerance
  takes in blunter wedges. There's a warning only if they're at most 10 cm apart for another meter.

### Roads
- W is a whole number from 1 to 150.
- **W is also the least length that counts across a road.** So a wider W can lower a score, and narrow
  lots may not count. A farm that faces protected land along 100 m has that frontage at a W of 100, and
  none at 101.
- **A stream, or a parcel that's left off the map, looks like a road.**
- A road on the roll is never checked or reported, even if it's missing from the map. So **a road whose
  id is mistyped on the roll isn't reported, and stays in the way.**
- Every polygon on the map is in the way, even one that isn't a parcel or has no id. So **a township's
  outline in the same file hides all of its roads,** with no warning. Take it out of the file, or list
  it as a `road`.
- A ring that lacks only its last number is still in the way. But **the map can't say where a parcel
  lies if a number is missing earlier, its heights aren't declared, or none of its positions can be
  read.** Land may then count across that parcel, and its misread outline may hide a real road. If it's
  off the roll, there's no warning.

### House lots
- AREA is from 0.001 to 100, with at most three decimal places.
- A lot that's cut from a farm's edge, or lies between two of its pieces, isn't a hole. So it isn't left
  out.

### Time and memory
- Time and memory go by the number of corners. A map of 40,000 four-sided parcels, half of them on the
  roll, takes about two seconds, and one of a million took 60 to 85 seconds and 830 MB. A roll of 22,500
  parcels with 200 corners each took 30 seconds and 1.2 GB.
- A tolerance that's far longer than the edges is slow. One border of 200 m in 1 cm edges took 19
  seconds and 300 MB at `--tolerance 1000`, and under a second at 20.
- With `--road-width`, the whole map is kept in memory. The 40,000 parcels then take about three
  seconds, or up to ten if they're small lots at a width of 150 m, or have 40 corners each. A million
  took about two minutes and 1.8 GB.
- `--house-lot` adds no time that could be measured. A million parcels with a hole in each took about 90
  seconds and 1.2 GB.

## What's proved
A proved rule holds for every input, and a tested one has held for the inputs that were tried. To check
both kinds, run `stet prove --thorough` and then `stet test --thorough --scripts`.

The proofs begin with the features and the roll as they've been read, and end with the sheets' figures
before they're printed. They're about outlines as they are on the grid, and say nothing of a run that
crashes. Rounding a hole's corner inward, where the nearest point of the grid is across another ring,
comes before them and is only tested. Many of the proofs are in one place, as the claims of `Review.of`
in src/review.stet.

**Finding which land is across a road is mostly only tested.** The rules about neighbors and blocks
are proved for whatever land is found to be across one, rightly or not.

- **Applications.** Each application is either scored or sent back with a reason, once. A scored farm's
  land is just its parcels' polygons on the map, with none lost and none added.
- **Self-crossing outlines.** A ring is accepted exactly when it's closed, has at least three edges,
  and no two of them are found to meet, except where one ends and the next begins. No meeting is
  missed. An application with a refused ring gets no score, and one that's just a single accepted
  ring always gets one. It's only tested that other sound farms are scored, that edges which are apart
  aren't found to meet, and that an edge is caught doubling back on the one before.
- **Holes.** The area on a sheet is that of its parcels' outer rings less every hole's, by the
  shoelace formula, whichever way the rings run. Checking that holes lie inside their land and apart,
  and that pieces don't overlap, is only tested.
- **Corners.** Two pieces of land share a border exactly when the lines that their edges share have an
  unbroken run that reaches five tolerances along one of the map's axes. They never do if all the
  points that are within the tolerance of both lie in one spot that's smaller than that. That leaves
  out a sharp wedge between them, which can count as a border (see Limits). Deciding whether a
  point is within the tolerance of an edge is only tested.
- **Whole borders.** No two edges that share a line are passed over. A border's length is all of the
  outline that's beside such lines, with no part counted twice, on whichever side has less. Where two
  facing edges lie exactly along each other, the whole of that is counted, wherever their corners
  are. That it's also so across rounding or a gap within the tolerance is only tested, and so is
  which way an edge faces.
- **Across a road.** Looking from one edge to another, no part counts that's 10 cm away or less, that's
  farther than the width plus the tolerance, or that's behind an edge found between them, unless that
  edge is within the tolerance of either roadside. No outline is both on a border with a piece and
  across a road from it. Two pieces are neighbors across a road only if each is found to face the other
  along the width, to the millimeter, and they share a border or aren't found to touch. The other steps
  are only tested: converting W from the map's units, measuring the distance and the tolerance between
  edges, finding the parcels in the way, finding that pieces touch, and putting the edges' parts
  together. So it isn't proved of whole parcels that they never count through another parcel or from
  too far away, or that they always count when they should.
- **Either side.** Whichever of two pieces of land is taken first, they have a border of the same
  length, or none, and the same goes for a road between them.
- **Neighbors** are pieces that share a border or are across a road. A sheet lists every protected
  neighbor, and no other. Which kind of row it has, and adding up the row's length, are only tested.
- **Blocks.** Two pieces of protected land are in one block exactly when a chain of neighbors connects
  them. Each piece of a farm is in just one of its new blocks, which has exactly the farm's land and
  the protected land that such a chain connects to it. No other applicant is part of a chain. Every
  block's area is the sum of its pieces', without their holes. The protected land is every protected
  parcel that isn't reported as left out.
- **Frontage** is never more than the farm's boundary, and no part of an edge counts twice. The score
  is their ratio, to the nearest tenth of a percent. Which parts of the outline count as frontage, and
  which are left out as beside the farm's own land, is only tested.
- **House lots.** A ring is a house lot's rim exactly when it's a hole whose area rounds to AREA or
  less. All of each rim is taken off the boundary, except what's frontage or is already left out, and
  nothing is taken off any other ring. For the same farm and neighbors, the boundary and the rims left
  out add up to the boundary without the option, the frontage is the same, and the score is never
  lower. Reading AREA, passing it on to each sheet, and that the rest of a report is unchanged are only
  tested.
- **Ranking.** Scored farms are in order of score, then of their largest block's area as the report
  rounds it, and then of name. That rounding, and printing them in that order, are only tested.

## What's only tested
The rest is only tested. That includes reading the roll, and reading GML, which is done by Python in a
sandbox. It includes rounding, measuring an edge and the distance along it, finding overlaps and gaps,
and deciding which parcels are roads or in the way. The list of a block's parcels, the report's text and
the exit code are only tested too.

- The whole command is run on small maps, and its reports are compared with known ones (src/main.tests
  and src/command/).
- Whole reviews are compared with a model that counts tiles, on generated counties with holes, several
  pieces, slanted lines, corners in the middle of a neighbor's edge, and outlines that cross
  themselves, with and without house lots (src/sheets.tests).
- Whole reviews with roads are compared with a model that walks over cells, on generated towns with
  overlaps, roads and parcels off the roll (src/lanes.tests). Facing is compared with single lines of
  sight, between triangles at any angle and tolerance and past faulty outlines, and with known answers
  for easements on either side of a road (src/roads.tests).
- Borders are compared with known lengths at any tolerance, with edges from a millimeter long, at
  many slopes, across gaps and after rounding (src/borders.tests).
- Overlaps are compared with known answers for triangles, squares and sharp slices of a pie
  (src/overlaps.tests and src/review.tests). So are overlaps and gaps between two sides that drift, at
  any angle and tolerance and with spare corners anywhere (src/overlaps.tests and src/gaps.tests).
- Farms whose holes touch in every way are turned and rounded. The sound ones have to stay sound, and
  the faulty ones whose rings then cross have to be sent back (src/holes.tests).
- The built program is run on large maps with known answers, which are turned at an angle
  (test/large.py).

# Reviews

## 2027-01-07, at c0304d7
Three bugs: two in roads, and a small one in the ranking. None was found in house lots.

### What was tried
- 3,000 generated counties against a model written for this review, with holes, roads and house lots
  together, in all three units and at any angle. A third had only two decimal places, and were run at
  `--tolerance 20`. None had overlaps or faults. All agreed, apart from rounding.
- The limits and odd spellings of AREA, a hole of just AREA, one that touches the outer ring, and ones
  that hold protected land or the farm's own.
- Roads past faulty parcels, and past parcels that are drawn over each other.
- Maps that are empty, cut short, nested, joined end to end or in UTF-16, or have comments or a feature
  twice. Rolls with a byte order mark, blank or short rows, and control characters.
- 40,000 parcels with holes and roads, all on the roll (13 s), and roadsides in 10 cm edges (1 s).

### Bugs, worst first
Each parcel below is a polygon with that `gml:id`, and with that `posList` as its outer ring.

**1. Rounding in the map lets a parcel hide the protected land that's drawn over it, though it's well
within the tolerance.** P is an easement on part of the tax parcel T, up to the same slanted roadside.
The map is given to the centimeter, which puts P's corners 3 mm behind T's line.

    F  applicant       0 -420  300 -420  300 80  0 -20  0 -420
    P  protected       50 16.67  200 66.67  200 300  50 300  50 16.67
    T  off the roll    0 0  300 100  300 400  0 400  0 0
    --units meters --road-width 30 --tolerance 20

- Right: F scores 10.7 and enlarges B1, with `158.11 m with P in B1, across a road`, as it does without
  T. README.md says that a corner within the tolerance of a line is on it, and to use 20 for such a map.
  NOTES.md says that "a parcel that's drawn over another, up to the same roadside, doesn't hide it".
  It allows 1 mm for rounding, which such a map can't meet.
- Seen: F scores 0.0 and "stands alone", with no warning and exit code 0. With P moved along the same
  roadside, to `100 33.33  250 83.33  250 300  100 300  100 33.33`, it scores 10.4.
- A like map was tried at 200 random angles. Given to the centimeter, at `--tolerance 20`, 123 scores
  were too low and 38 of those were 0.0. Given to 0.01 ft, at the default tolerance, 76 were too low and
  17 of those were 0.0. Given to the millimeter, all were right.

**2. A parcel with one number missing isn't in the way at all, so land counts as across a road through
it.** X fills all the ground between F and P. Its four corners are whole, and only the last number of
its closing position is missing.

    F  applicant       0 0  400 0  400 400  0 400  0 0
    X  off the roll    400 0  420 0  420 400  400 400  400
    P  protected       420 0  820 0  820 400  420 400  420 0
    --units meters --road-width 30

- Right: F scores 0.0 and stands alone. Rule 8 of NOTES.md says that land never counts where another
  parcel lies between, and a faulty ring is "closed through the positions that can be read". The program
  does give 0.0 if the missing number is written as `x`, or if the whole closing position is missing.
- Seen: F scores 25.0 and enlarges B1, with `400.00 m with P in B1, across a road`, no warning and exit
  code 0. If X is an applicant, it's sent back, but F still gets 25.0 with no warning. F also gets 25.0
  if X's five positions have heights and no `srsDimension`.

**3. Farms that tie on score and block aren't in order of name, on a map in feet.** A and B are equal
squares of 40 acres, on either side of P.

    A  applicant   2350000 260000  2351320 260000  2351320 261320  2350000 261320  2350000 260000
    P  protected   2351320 260000  2352000 260000  2352000 261320  2351320 261320  2351320 260000
    B  applicant   2352000 260000  2353320 260000  2353320 261320  2352000 261320  2352000 260000
    --units survey-feet

- Right: A and then B, since NOTES.md says that "farms that tie on score and block are in order of
  name". They tie both on the map and as printed.
- Seen: B and then A, each with `25.0  40.000 acres  1,320.00 ft  60.606 acres  enlarges B1`.

### For the owner to decide
README.md or NOTES.md allows each of these. Each was tried, and could hurt a user with no warning.

- **A farm's own parcel in a house lot counts against it.** A 400 m square with protected land all around
  has a 1 ha hole, half of which is a house. At `--house-lot 1` it scores 100.0, but 94.1 if the other
  half applies as part of the farm.
- **A house lot on the line between two of a farm's parcels isn't a hole,** as the ticket says. The same
  square scores 80.0 if it's two parcels with a 1 ha lot between them.
- **A protected house lot's rim stays in the boundary and the frontage** (the open question in NOTES.md).
  The ticket says to take every rim off. A 400 m square whose only protected neighbor is a 1 ha
  cemetery inside it scores 20.0, and has no row `House lot rims`.
- **A township's outline in the file hides every road.** A score of 25.0 became 0.0.
- **A parcel that's left off the map, or whose outline is only a link, looks like a road.** A score of 0.0
  became 25.0.
- **Parcels that face each other along just W may not be neighbors on a slant.** They weren't at 12 of 40
  angles.
- **A very sharp wedge is a border,** though SPEC.md rules out any corner. Parcels that meet at one point,
  at a slope of 1 in 1,000, got 1.00 m of frontage and made one block.
- **The coordinate system is trusted.** World Mercator as `ESRI:54004` is measured as if it were true to
  scale. `EPSG:2272`, which is in feet, is accepted with `--units meters`.
- **A column that's headed `farm name` is ignored,** so each of a farm's parcels is scored alone.
- **A link beside a polygon, in one of the county's own properties, is passed over.** If it's a second
  piece of land, the farm is scored without it.
- **In a tie, capitals sort first,** so Zook is ranked above de Vries.

## 2027-01-07, at 5f1a857
A second review of the same code, which looked where the first didn't. It found two more bugs, both
where two outlines start at one corner and drift apart or across each other. The three above still stand.

### What was tried
- 18,662 pairs of parcels against their exact overlap, at tolerances of 2, 20, 100 and 1,000. No overlap
  was reported where there was none, and only thin wedges were missed (bug 1).
- 2,583 counties cut at random angles, with sharp corners and extra corners along their edges, against a
  model written for this review. About half had roads. Boundary, frontage and block all agreed.
- 3,600 winding borders whose two sides differ within the tolerance. All counted, with no warning.
- One outline in eleven spellings of GML, on the roll and in the way of a road. Eight were read rightly,
  and the other three were reported if on the roll.
- Maps in other encodings, empty rings and huge coordinates. Rolls with repeated headings, stray quotes
  or CR endings. Input from a pipe, the two files swapped, and a full disk.
- Large shapes, with and without roads: a forest of 200,000 corners beside 2,000 farms, 10,000 farms in
  one parcel's holes, a farm of 10,000 pieces, 1,500 slanted strips and a ring of a million corners.
  The slowest took 9 s.

### Bugs, worst first
Each parcel below is a polygon with that `gml:id`, and with that `posList` as its outer ring.

**1. A tapering overlap goes unnoticed though it's about twice the tolerance wide, and its border is
lost too.** F and P share a corner, and P's next corner is 19 cm inside F. They have 38 m² in common.

    F  applicant   0 0  400 0  400 400  0 400  0 0
    P  protected   400 0  800 0  800 400  399.81 400  400 0
    --units meters --tolerance 100

- Right: a warning that F and P overlap, and exit code 1, as at the default tolerance. NOTES.md excuses
  only an overlap "that's no wider than the tolerance", and any other gets a warning. A user may well
  choose 100, since the warning for a gap of 10 cm says "see --tolerance".
- Seen: F scores 0.0 and "stands alone", with no warning and exit code 0. With 399.91 it scores 25.0,
  and with 399.79 it gets the warning. At `--tolerance 1000`, 398.1 is missed in the same way.
- If F and P are applicants of one farm, NOTES.md says that it's sent back. With a protected 400 m square
  to the west, it scores 12.5 with no warning, and the line between its parcels counts as boundary.
  Drawn without the overlap, it scores 16.7. If they're two farms, neither is warned.
- At `--tolerance 20`, with 399.96, that one farm also scores 12.5 and isn't sent back. It does get a
  warning, but that its parcels "just miss each other".

**2. A narrow gap gets no warning if it widens past 10 cm before the next corner.** F and P share a
corner, and are 12 cm apart after 400 m. So the gap is 10 cm or less for 333 m.

    F  applicant   0 0  400 0  400 400  0 400  0 0
    P  protected   400 0  800 0  800 400  400.12 400  400 0
    --units meters

- Right: a warning that F and P just miss each other, and exit code 1. NOTES.md says that "a gap of up to
  10 cm that costs a meter or more of border gets a warning", and "that includes the tip of a wedge".
  The very same land does get it if P's side has one more corner on its straight line, at `400.06 200`.
- Seen: F scores 0.0 and "stands alone", with no warning and exit code 0. If both are protected, they're
  two blocks, and a farm beside one of them gets the smaller block with no warning.

### For the owner to decide
README.md or NOTES.md allows each of these. Each was tried, and could hurt a user with no warning.

- **A wider `--road-width` can lower a score,** since W is also the least length that counts. A farm that
  faces protected land along 100 m of a 20 m road scores 6.3 at a width of 100, and 0.0 at 101. One that
  faces sixteen protected lots of 25 m each, all in one block, scores 0.0 at a width of 30.
- **A road of just W may be partly lost on a map given to 0.01 ft.** For a 50 ft road at `--road-width 50`,
  the score was too low at 24 of 200 angles. At `--tolerance 20` all were right.
- **A road's id that's mistyped on the roll isn't reported,** and the road stays in the way. A score of
  25.0 became 0.0.
- **A feature that's written inside a parcel's property is taken for its land.** A 16 ha farm with its
  neighbor in full under `<adjoins>` had an area of 32 ha, and scored 16.7 for 25.0.
- **A parcel off the roll looks like a road if its `coordinates` are written `x, y`,** with a space. A
  score of 0.0 became 25.0. This is like the first review's bug 2.
- **A protected parcel in degrees that names no system is accepted,** on a map that's otherwise in meters.
  The farm that it borders scored 0.0.
- **Two spellings of one EPSG code are taken to have the same order of axes.** In a file that has both
  `EPSG:31467` and its URN, which puts north first, a farm lost its neighbor and scored 0.0.
- **A wide tolerance rewards a ragged side.** At `--tolerance 1000`, the zigzag in NOTES.md raises a 1 ha
  square's score from 25.0 to 31.0.
- **A no-break space in a farm's name splits it into two applications,** whose names look the same.

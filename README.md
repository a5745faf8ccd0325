# Protected Farmland Neighbors

Reads a county's parcel outlines in GML, and shows which applicant farms would join or enlarge blocks
of protected land. Each application gets a sheet with its area, its protected frontage, the block
that it would create, and a score: the percentage of its boundary that borders protected land.

## Running it
Building needs Python 3.11 or later and a C compiler. Keep the whole `out` folder together.

    stet release -o out/farmland
    out/farmland sample/county.gml sample/roll.csv --units survey-feet --id-field PIN

That prints [sample/report.txt](sample/report.txt), which begins:

    == Applications ==
    Farm            Score          Area     Frontage          Block  If accepted
    Miller Farm      40.6  49.094 acres  2,750.82 ft  170.852 acres  joins B1 + B2
    Stoltz Dairy     14.6  28.099 acres    660.00 ft  108.099 acres  enlarges B1
    Corner Orchard    0.0  40.000 acres      0.00 ft   40.000 acres  stands alone
    Twin Fields         -             -            -              -  sent back

**The map** is a feature collection in GML 2, 3.1 or 3.2, in a flat coordinate system such as State
Plane or UTM. Its positions are rounded to the millimeter. An outline with arcs, or with links to
geometry elsewhere, is sent back. A map in degrees or Web Mercator is refused.

**The roll** is a CSV file in UTF-8, like [sample/roll.csv](sample/roll.csv). Each row has a `parcel`
and its `status`, which is `protected` or `applicant`. Applicants with the same `farm` are one
application, and that column is optional.

| Option | Meaning |
|-|-|
| `--units` | The map's unit: `meters`, `feet` or `survey-feet`. It's required, since a wrong guess would spoil every figure. Areas are in hectares for meters, and otherwise in acres. |
| `--id-field NAME` | The property or attribute that has a parcel's id. The default is its `gml:id` or `fid`. |
| `--tolerance MM` | How far a corner may be from a line and still be on it. The default is 2. Use 20 for a map that's only given to the centimeter. A contact shorter than five times this is a corner. |

It exits with 0 if all is well, 1 if the report has a correction or a warning in it, 2 if the input
can't be used, and 3 if the report couldn't be written. A map of 40,000 parcels takes about two
seconds. One of a million, half of them on the roll, took 45 seconds and 700 MB.

## What's proved
These hold for outlines as they are on the grid.

- **Self-crossing outlines.** A ring is accepted exactly when it's closed, has at least three edges,
  and no two of them meet except where one ends and the next begins. Land can only be made of such
  rings. Turning points into edges, and deciding whether two given edges meet, are only tested.
- **Holes.** A piece of land's area is its outer ring's less every hole's, by the shoelace formula,
  whichever way the rings run. Checking that the holes lie inside it and apart is only tested.
- **Corners.** Every border has a stretch at least five tolerances long, whose two ends both lie on
  both of its edges. Deciding whether a point is on an edge, and picking the two parcels' edges, are
  only tested.
- **Either side.** Two edges share the very same line, whichever is taken first. That a whole
  border is found, and adds up to the same length from either side, is only tested.
- **Frontage** is never more than the farm's boundary, and a part of an edge that's marked twice
  counts once. The score is their ratio, to the nearest tenth of a percent. Marking the right parts
  is only tested.
- As many sheets are worked out, scored or sent back, as there are applications.

## What's only tested
The rest is only tested: reading GML (in Python, in a sandbox) and the roll, rounding, lengths,
overlaps and gaps, blocks, ranking and the report's text. Borders and blocks are compared with simple
models on generated maps, and with known answers on large maps that are turned at an angle.

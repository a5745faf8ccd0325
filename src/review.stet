// Works out a sheet for each application. Each is judged as if it were the only one accepted.
import ./accepted { NewBlock }
import ./blocks { Link, Preserve }
import ./borders { Tolerance }
import ./county { Correction, County }
import ./frontage { Frontage }
import ./grid { Micrometers, TwiceArea }
import ./land { Land, Mismatch }
import ./roll { Application, Roll }

pub data Neighbor { parcel: Text, block: Size, border: Micrometers }

pub data Sheet {
  application: Application,
  area: TwiceArea,
  frontage: Frontage,
  neighbors: List<Neighbor>,
  blocks: List<NewBlock>,
  mismatches: List<Mismatch>,  // These are between its own parcels, or with protected ones.
}

// It has no figures at all, so nothing can rank it by mistake.
pub data SentBack { application: Application, corrections: List<Correction> }

pub data Review {
  sheets: List<Sheet>,  // The best is first.
  sent_back: List<SentBack>,
  preserve: Preserve,
  left_out: List<Correction>,  // These protected parcels are in no block.
}

// Fails unless every parcel of the farm is sound, and none overlaps another.
fn survey_farm(county: County, application: Application, tolerance: Tolerance) -> Land {
  (farm, corrections) = county.survey(application.parcels, tolerance)
  if not corrections.is_empty() { fail SentBack { application, corrections } }
  if farm.first_overlap(tolerance) is some(overlap) {
    correction = Correction { parcel: overlap.first, problem: :overlap(overlap) }
    fail SentBack { application, corrections: [correction] }
  }

  farm
}

// The longest border is first.
fn neighbors_of(preserve: Preserve, links: [Link]) -> List<Neighbor> {
  var lengths = Map<(Text, Size), Micrometers>()
  for link in links {
    key = (preserve.land.plots[link.theirs].parcel, preserve.block_of[link.theirs])
    lengths.get_or_insert(key, 0) += link.border.length
  }

  neighbors = lengths.map((key, border) => Neighbor { parcel: key.0, block: key.1, border })
  neighbors.sorted_by(neighbor => -neighbor.border)
}

fn mismatches_of(farm: Land, protected: Land, tolerance: Tolerance) -> List<Mismatch> {
  inner = farm.close_pairs(tolerance)
    .filter_map(pair => farm.plots[pair.first].mismatch(farm.plots[pair.second], tolerance))
  inner + farm.plots.flat_map(plot => {
    nearby = protected.close_to(plot.tract, tolerance)
    nearby.filter_map(other => plot.mismatch(protected.plots[other], tolerance))
  })
}

fn assess(application: Application, farm: Land, preserve: Preserve) -> Sheet {
  tolerance = preserve.tolerance
  inner = blocks.links_within(farm, tolerance)
  outer = blocks.links_between(farm, preserve.land, tolerance)
  Sheet {
    application,
    area: farm.area(),
    frontage: Frontage.of(farm, inner, outer),
    neighbors: neighbors_of(preserve, outer),
    blocks: accepted.blocks_with(farm, preserve, inner, outer),
    mismatches: mismatches_of(farm, preserve.land, tolerance),
  }
}

pub fn Review.of(county: County, roll: Roll, tolerance: Tolerance) -> Review {
  // No application is dropped.
  claim result.sheets.size + result.sent_back.size == roll.applications.size

  (protected, left_out) = county.survey(roll.protected, tolerance)
  preserve = Preserve(protected, tolerance)
  var sheets = List<Sheet>(), sent_back = List<SentBack>()
  for application in roll.applications {
    farm = survey_farm(county, application, tolerance) catch refusal {
      sent_back.push(refusal)
      continue
    }

    sheets.push(assess(application, farm, preserve))
  }

  sheets.sort_by(
    sheet => (-sheet.frontage.score(), -sheet.blocks[0].area, sheet.application.farm[..])
  )
  Review { sheets, sent_back, preserve, left_out }
}

pub fn Review.needs_corrections(self) -> Bool {
  not @sent_back.is_empty()
    or not @left_out.is_empty()
    or @sheets.any(sheet => not sheet.mismatches.is_empty())
    or @preserve.blocks.any(block => not block.mismatches.is_empty())
}

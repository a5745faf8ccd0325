// Works out a sheet for each application. Each is judged as if it were the only one accepted.
import ./accepted { NewBlock, are_blocks_of }
import ./adjacency { Adjacency }
import ./blocks { Link, Preserve, is_neighbor_pair_between }
import ./borders { Tolerance }
import ./county { Correction, County, plots_have_the_drawn_area }
import ./figures
import ./frontage { Frontage }
import ./grid { Micrometers, TwiceArea, Unit }
import ./groups
import ./house_lots { HouseLots }
import ./land { Land, Mismatch }
import ./roads { Roads }
import ./roll { Application, Roll }

// A protected parcel that shares a border with the farm, or is across a road from it, along this
// length. One that does both is listed once for each.
pub data Neighbor { parcel: Text, block: Size, is_across_road: Bool, length: Micrometers }

pub data Sheet {
  application: Application,
  area: TwiceArea,
  frontage: Frontage,
  neighbors: List<Neighbor>,
  blocks: List<NewBlock>,
  mismatches: List<Mismatch>,  // These are between its own parcels, or with others on the roll.
  farm: ProofOnly<Land>,       // The land that was measured, for the claims to refer to.
}

// It has no figures at all, so nothing can rank it by mistake.
pub data SentBack { application: Application, corrections: List<Correction> }

pub data Review {
  sheets: List<Sheet>,  // The best is first.
  sent_back: List<SentBack>,
  preserve: Preserve,
  left_out: List<Correction>,  // These protected parcels are in no block.
}

// Whether the farm is one parcel of one sound ring.
spec fn is_plain(application: Application, county: County) -> Bool {
  application.parcels is [parcel] and county.is_plain(parcel)
}

// Fails unless every parcel of the farm is sound, and none overlaps another.
fn survey_farm(county: County, application: Application, tolerance: Tolerance) -> Land {
  claim if succeeds { county.draws(application.parcels, result.plots) }
  claim if application.parcels.any(parcel => county.has_bad_ring(parcel)) { fails }
  claim if is_plain(application, county) { succeeds }
  claim if fails refusal {
    refusal.application == application and not refusal.corrections.is_empty()
  }

  (farm, corrections) = county.survey(application.parcels, tolerance)

  // A plain farm is one plot, so it has nothing to overlap.
  prove if is_plain(application, county) { county.accepts(application.parcels[0], tolerance) }
  prove if is_plain(application, county) {
    corrections.is_empty() and county.draws(application.parcels, farm.plots)
  }

  prove if is_plain(application, county) { farm.plots.size == 1 }
  if not corrections.is_empty() { fail SentBack { application, corrections } }
  if farm.first_overlap(tolerance) is some(overlap) {
    correction = Correction { parcel: overlap.first, problem: :overlap(overlap) }
    fail SentBack { application, corrections: [correction] }
  }

  farm
}

// Whether the neighbor is the protected plot at this position, or has it among its pieces.
spec fn Neighbor.has_plot(self, preserve: Preserve, at: Int) -> Bool {
  preserve.land.plots.get(at) is some(plot)
    and plot.parcel == @parcel
    and preserve.block_of.get(at) == @block
}

// The longest is first.
fn neighbors_of(preserve: Preserve, links: [Link]) -> List<Neighbor> {
  claim every link in links {
    any neighbor in result { neighbor.has_plot(preserve, link.theirs) }
  }

  claim every neighbor in result {
    any link in links { neighbor.has_plot(preserve, link.theirs) }
  }

  var lengths = Map<(Text, Size, Bool), Micrometers>()
  for done, link in links {
    invariant every earlier in links[..done] {
      preserve.land.plots.get(earlier.theirs) is some(plot)
        and preserve.block_of.get(earlier.theirs) is some(block)
        and lengths.has((plot.parcel, block, earlier.border is none))
    }

    invariant every key, _ in lengths {
      any earlier in links {
        preserve.land.plots.get(earlier.theirs) is some(plot)
          and plot.parcel == key.0
          and preserve.block_of.get(earlier.theirs) == key.1
      }
    }

    (parcel, block) = (preserve.land.plots[link.theirs].parcel, preserve.block_of[link.theirs])
    if link.border is some(border) {
      lengths.get_or_insert((parcel, block, false), 0) += border.length
    }

    if link.crossing is some(crossing) {
      lengths.get_or_insert((parcel, block, true), 0) += crossing.length()
    }
  }

  neighbors = lengths.map((key, length) => Neighbor {
    parcel: key.0,
    block: key.1,
    is_across_road: key.2,
    length,
  })

  neighbors.sorted_by(neighbor => -neighbor.length)
}

fn mismatches_of(farm: Land, protected: Land, tolerance: Tolerance) -> List<Mismatch> {
  inner = farm.close_pairs(Adjacency { tolerance })
    .filter_map(pair => farm.plots[pair.first].mismatch(farm.plots[pair.second], tolerance))
  inner + farm.plots.flat_map(plot => {
    nearby = protected.close_to(plot.tract, Adjacency { tolerance })
    nearby.filter_map(other => plot.mismatch(protected.plots[other], tolerance))
  })
}

// A gap between two farms changes neither's figures, so only overlaps are looked for.
fn overlaps_with_other_farms(farm: Land, applicants: Land, tolerance: Tolerance) -> List<Mismatch> {
  own = Set.of(farm.plots.map(plot => plot.parcel))
  var found = List<Mismatch>()
  for plot in farm.plots {
    for at in applicants.close_to(plot.tract, Adjacency { tolerance }) {
      other = applicants.plots[at]
      if own.has(other.parcel) { continue }
      if plot.overlap(other, tolerance) is some(overlap) { found.push(:overlap(overlap)) }
    }
  }

  found
}

spec fn adjoins(farm: Land, preserve: Preserve, at: Int) -> Bool {
  preserve.land.plots.get(at) is some(theirs)
    and any ours in farm.plots { preserve.adjacency.are_neighbors(ours.tract, theirs.tract) }
}

// Whether the sheet lists every protected parcel that's the farm's neighbor, and no other.
spec fn Sheet.lists_its_neighbors(self, preserve: Preserve) -> Bool {
  count = preserve.land.plots.size
  every at in 0..count {
    if adjoins(@farm, preserve, at) {
      any neighbor in @neighbors { neighbor.has_plot(preserve, at) }
    }
  }
    and every neighbor in @neighbors {
      any at in 0..count {
        neighbor.has_plot(preserve, at) and adjoins(@farm, preserve, at)
      }
    }
}

fn assess(
  application: Application,
  farm: Land,
  preserve: Preserve,
  applicants: Land,
  lots: HouseLots?,
) -> Sheet {
  claim result.application == application and identical(result.farm, farm)
  claim result.area == farm.plots.sum(plot => plot.tract.net_area())
  claim result.lists_its_neighbors(preserve) and are_blocks_of(result.blocks, farm, preserve)

  adjacency = preserve.adjacency
  inner = blocks.links_within(farm, adjacency)
  outer = blocks.links_between(farm, preserve.land, adjacency)
  prove every link in outer {
    is_neighbor_pair_between(farm, preserve.land, link.pair(), adjacency)
  }

  prove every at in 0..preserve.land.plots.size {
    adjoins(farm, preserve, at) == any link in outer { link.theirs == at }
  } by {
    if farm.plots.find_where(
      ours => adjacency.are_neighbors(ours.tract, preserve.land.plots[at].tract)
    ) is some(first) {
      prove is_neighbor_pair_between(
        farm,
        preserve.land,
        groups.Pair { first, second: at },
        adjacency,
      )
    }
  }

  Sheet {
    application,
    area: farm.area(),
    frontage: Frontage.of(farm, inner, outer, lots),
    neighbors: neighbors_of(preserve, outer),
    blocks: accepted.blocks_with(farm, preserve, inner, outer),
    mismatches: mismatches_of(farm, preserve.land, adjacency.tolerance)
      + overlaps_with_other_farms(farm, applicants, adjacency.tolerance),
    farm: proof_only(farm),
  }
}

spec fn applications_in(sheets: [Sheet], sent_back: [SentBack]) -> List<Application> {
  sheets.map(sheet => sheet.application) + sent_back.map(sheet => sheet.application)
}

// Whether a reader of the summary would find the first sheet rightly ahead of the second.
spec fn Sheet.may_precede(self, other: Sheet, unit: Unit) -> Bool {
  (score, other_score) = (@frontage.score(), other.frontage.score())
  block = figures.rounded_area(@blocks.first()?.area else 0, unit)
  other_block = figures.rounded_area(other.blocks.first()?.area else 0, unit)
  score > other_score
    or (score == other_score and block > other_block)
    or (score == other_score
      and block == other_block
      and @application.farm <= other.application.farm)
}

fn rank(edit sheets: List<Sheet>, unit: Unit) {
  claim every at in 1..sheets.size { sheets[at - 1].may_precede(sheets[at], unit) }

  sheets.sort_by(sheet => {
    block = figures.rounded_area(sheet.blocks[0].area, unit)
    (-sheet.frontage.score(), -block, sheet.application.farm[..])
  })
}

pub fn Review.of(
  county: County,
  roll: Roll,
  tolerance: Tolerance,
  take roads: Roads? = none,
  lots: HouseLots? = none,
) -> Review {
  // No application is dropped or repeated.
  claim result.sheets.size + result.sent_back.size == roll.applications.size
  claim is_permutation(applications_in(result.sheets, result.sent_back), roll.applications)

  // An application with a ring that crosses itself gets no score, and a plain one does.
  claim every sheet in result.sheets {
    every parcel in sheet.application.parcels { not county.has_bad_ring(parcel) }
  }

  claim every sheet in result.sent_back {
    not is_plain(sheet.application, county) and not sheet.corrections.is_empty()
  }

  // A sheet's area is that of its parcels on the map, without their holes.
  claim every sheet in result.sheets {
    sheet.area == sheet.application.parcels.sum(parcel => county.area_of(parcel))
  }

  // Its neighbors and blocks come from its own land and the protected land, so no other applicant
  // counts.
  claim every sheet in result.sheets {
    county.draws(sheet.application.parcels, sheet.farm.plots)
      and sheet.lists_its_neighbors(result.preserve)
      and are_blocks_of(sheet.blocks, sheet.farm, result.preserve)
  }

  // Farms are ranked by their scores and blocks as they're printed, and then by name.
  claim every at in 1..result.sheets.size {
    result.sheets[at - 1].may_precede(result.sheets[at], county.unit)
  }

  // Land adjoins by the rules that were asked for.
  claim result.preserve.adjacency.tolerance == tolerance
  claim identical(result.preserve.adjacency.roads, old roads)

  // The protected land is every protected parcel that isn't reported as left out.
  claim county.draws(
    roll.protected.filter(parcel => county.accepts(parcel, tolerance)),
    result.preserve.land.plots,
  )
  claim result.left_out.map(each => each.parcel)
    == roll.protected.filter(parcel => not county.accepts(parcel, tolerance))

  (protected, left_out) = county.survey(roll.protected, tolerance)
  preserve = Preserve(protected, Adjacency { tolerance, roads })

  // An applicant's faults are reported with its own application, below.
  (applicants, _) = county.survey(roll.applicants(), tolerance)
  var sheets = List<Sheet>(), sent_back = List<SentBack>()
  for done, application in roll.applications {
    invariant is_permutation(applications_in(sheets, sent_back), roll.applications[..done])

    farm = survey_farm(county, application, tolerance) catch refusal {
      sent_back.push(refusal)
      continue
    }

    proof plots_have_the_drawn_area(county, application.parcels, farm.plots)
    sheets.push(assess(application, farm, preserve, applicants, lots))
  }

  rank(edit sheets, county.unit)
  Review { sheets, sent_back, preserve, left_out }
}

pub fn Review.needs_corrections(self) -> Bool {
  not @sent_back.is_empty()
    or not @left_out.is_empty()
    or @sheets.any(sheet => not sheet.mismatches.is_empty())
    or @preserve.blocks.any(block => not block.mismatches.is_empty())
}

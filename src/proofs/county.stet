part of county

spec fn area_of_outline(outline: Outline) -> Int {
  outer = outline.rings.first() else return 0
  rings.shoelace(outer).abs() - outline.rings[1..].sum(hole => rings.shoelace(hole).abs())
}

proof fn area_of_parcels(county: County, parcels: [Text]) {
  claim county.outlines_of(parcels).sum(area_of_outline)
    == parcels.sum(parcel => county.area_of(parcel))
  decreases parcels.size

  if parcels.last() is some(last) {
    area_of_parcels(county, parcels[..parcels.size - 1])
    prove as_drawn(last, county.polygons_of(last), county.unit).sum(area_of_outline)
      == county.area_of(last)
  }
}

pub proof fn plots_have_the_drawn_area(county: County, parcels: [Text], plots: [Plot]) {
  require county.draws(parcels, plots)
  claim plots.sum(plot => plot.tract.net_area()) == parcels.sum(parcel => county.area_of(parcel))

  area_of_parcels(county, parcels)
  prove every at, plot in plots {
    area_of_outline(outlines(plots)[at]) == plot.tract.net_area()
  }
}

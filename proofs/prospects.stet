// What news of one village does to the tallies that are kept.

part of prospects

// The tallies are sound, except that they count one village as if its nearest stops were `was`.
spec fn Prospects.lags(
  self,
  village: Size,
  was: TwoNearest,
  layout: Layout,
  request: Request,
  journeys: Journeys,
) -> Bool {
  @is_filed(layout)
    and @base.lags(village, Reliance.of(was, journeys.cutoff), layout, request, journeys)
    and every site, tally in @by_site {
      counted = Reliance.of(was, journeys.known(village, site).seconds)
      tally.lags(village, counted, layout, request, journeys)
    }
}

// News of one village leaves each tally right for all the others.
proof fn all_lag(
  prospects: Prospects,
  village: Size,
  earlier: Layout,
  layout: Layout,
  request: Request,
  journeys: Journeys,
  later: Journeys,
) {
  require prospects.is_sound(earlier, request, journeys) and later.cutoff == journeys.cutoff
  require layout.stops == earlier.stops
    and village < layout.nearest.size
    and layout.nearest.size == earlier.nearest.size
  require every other, two in layout.nearest { other == village or two == earlier.nearest[other] }
  require every other: Int, site: Int {
    other == village or later.known(other, site) == journeys.known(other, site)
  }

  claim prospects.is_filed(layout)
  claim prospects.base.lags(
    village,
    Reliance.of(earlier.nearest[village], journeys.cutoff),
    layout,
    request,
    later,
  )
  claim every site, tally in prospects.by_site {
    was = Reliance.of(earlier.nearest[village], journeys.known(village, site).seconds)
    tally.lags(village, was, layout, request, later)
  }
}

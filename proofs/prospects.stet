// A lemma on the tallies that are kept.

part of prospects

// News of one village leaves each tally right for all the others.
proof fn all_lag(
  prospects: Prospects,
  village: Size,
  earlier: Layout,
  layout: Layout,
  request: Request,
  journeys: Journeys,
  later: Journeys,
) {
  require prospects.is_sound(earlier, request, journeys) and later.cutoff == journeys.cutoff
  require layout.stops == earlier.stops
    and village < layout.nearest.size
    and layout.nearest.size == earlier.nearest.size
  require every other, two in layout.nearest { other == village or two == earlier.nearest[other] }
  require every other: Int, site: Int {
    other == village or later.known(other, site) == journeys.known(other, site)
  }

  claim every added, tally in prospects.by_site {
    was = Reliance.of(earlier.nearest[village], offer_of(added, village, journeys))
    tally.lags(village, was, added, prospects.kind, layout, request, later)
      and is_new(added, layout)
  }
}

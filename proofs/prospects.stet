// A lemma on the scores that are kept for moves.

part of prospects

// Learning an exact time never makes a kept score too bad.
proof fn still_sound(
  prospects: Prospects,
  layout: Layout,
  request: Request,
  journeys: Journeys,
  later: Journeys,
) {
  require prospects.is_sound(layout, request, journeys) and later.refines(journeys)
  claim prospects.is_sound(layout, request, later)
}

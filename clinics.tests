import ./helpers { Timetable, request_for, route, sites_of, timetable }
import ./journeys { Assignment, Seconds }
import ./report { Stop }
import ./request { Score, Site }

test "each resident is counted at the nearest stop or as unserved"
    with Travel = timetable([[10, 0, 50], [31, 0, 30], [31, 0, 90], [none, 0, 100]]) {
  found = plan(request_for([1, 20, 300, 4000], [:required, :candidate, :required], 2))
  expect found.stops == [Stop { site: 0, residents: 301 }, Stop { site: 2, residents: 20 }]
  expect found.nearest == [
    Assignment { site: 0, seconds: 10 },
    Assignment { site: 2, seconds: 30 },
    Assignment { site: 0, seconds: 31 },
    none,
  ]
  expect found.unserved_residents == 4000
  expect found.villages_beyond_target == [2, 3]
  expect found.score == Score { total_seconds: 10 + 600 + 9300 + 400_000, beyond_target: 4300 }
}

test "with no stops, everyone is unserved" with Travel = timetable([[0], [0]]) {
  found = plan(request_for([5, 0], [:candidate], 0))
  expect found.stops.is_empty() and found.nearest == [none, none]
  expect found.unserved_residents == 5 and found.villages_beyond_target == [0, 1]
  expect Travel.exact_time never called
}

test "required stops remain even with no villages" with Travel = timetable([]) {
  expect plan(request_for([], [:candidate, :required], 2)).stops == [Stop { site: 1, residents: 0 }]
}

test "a request that can't be met is refused before any travel time is asked for"
    with Travel = timetable([[1, 1]]) {
  goal: u64? = each(none, 0, 1)
  request = Request { ..request_for([1], [:required, :required], 2), goal }
  expect plan(Request { ..request, max_stops: 1 }) fails BadRequest.too_many_required
  expect plan(Request { ..request, cutoff: 30 }) fails BadRequest.cutoff_within_target
  expect Travel.lower_bound never called
  expect plan(Request { ..request, cutoff: 31 }) succeeds
}

const most: u32 = 4_294_967_295

test "the largest populations and times add up exactly"
    with Travel = timetable([[most - 1], [most - 1], [none]]) {
  found = plan(Request { ..request_for([most, most, most], [:required], 1), cutoff: most })
  expect found.score.total_seconds == i128(most) * (3 * i128(most) - 2)
  expect found.stops == [Stop { site: 0, residents: 2 * Int(most) }]
}

test "a village that's days away is listed once"
    with Travel = timetable([[most - 1], [5], [none]]) {
  found = plan(Request { ..request_for([1, 1, 1], [:required], 1), cutoff: most })
  expect found.villages_beyond_target == [0, 2]
}

test "time saved is weighted by population" with Travel = timetable([[0, 90], [20, 0]]) {
  expect sites_of(plan(request_for([1, 4], [:candidate, :candidate], 1))) == [0]
  expect sites_of(plan(request_for([1, 5], [:candidate, :candidate], 1))) == [1]
}

test "the runner-up is rechecked once its neighbor is a stop"
    with Travel = timetable([[0, 1, none], [none, none, 0]]) {
  found = plan(request_for([10, 1], [:candidate, :candidate, :candidate], 2))
  expect found.steps.map(step => step.change.added) == [0, 2]
}

test "a stop that would save no time isn't funded" with Travel = timetable([[5, 5, 6]]) {
  expect sites_of(plan(request_for([10], [:candidate, :candidate, :candidate], 3))) == [0]
}

test "a site that can't win even by its bounds is never asked about"
    with Travel = timetable([[80, 10], [20, 30]]) {
  expect sites_of(plan(request_for([1, 1], [:candidate, :candidate], 1))) == [1]
  expect Travel.exact_time(site: 0) never called
}

// Site 1 is the best single stop, halfway between two towns. Once one town has its own stop, moving
// the middle one to the other town saves time, but takes it away from the third village.
fn two_towns(third_village: [Seconds?]) -> Timetable {
  timetable([[0, 20, 90], [90, 20, 0], third_village])
}

const three_sites: List<Site> = [:candidate, :candidate, :candidate]

test "a swap undoes an early choice" with Travel = two_towns([30, 0, 90]) {
  found = plan(request_for([100, 100, 1], three_sites, 2))
  expect found.steps.map(step => step.change) == [
    Move { added: 1, removed: none },
    Move { added: 0, removed: none },
    Move { added: 2, removed: 1 },
  ]
  expect sites_of(found) == [0, 2]
  expect found.score == Score { total_seconds: 30, beyond_target: 0 }
}

// Has any number of copies of the two towns and their village, with no routes between copies.
data Valleys {}

Valleys is Travel {
  fn lower_bound(self, village: Size, site: Size) -> Seconds {
    (@exact_time(village, site) else 200) / 2
  }

  fn exact_time(self, village: Size, site: Size) -> Seconds? {
    if village / 3 != site / 3 { return none }
    two_towns([30, 0, 90]).routes[village % 3][site % 3].time
  }
}

test "a swap is made in each of many valleys" with Travel = Valleys {} {
  valleys = 70
  residents = List.filled_by(3 * valleys, village => if village % 3 == 2 { u32(1) } else { 100 })
  found = plan(request_for(residents, List.filled(3 * valleys, Site.candidate), 2 * valleys))
  expect sites_of(found) == List.filled_by(3 * valleys, site => site).filter(site => site % 3 != 1)
  expect found.steps.size == 3 * valleys
  expect found.score == Score { total_seconds: 30 * valleys, beyond_target: 0 }
}

test "a swap's gain counts every resident of a city" with Travel = two_towns([30, 0, 90]) {
  // The swap saves 20 s for each of the second town, and costs 30 s for each of the third.
  second = each(2_999_999, 3_000_000, 3_000_001)
  found = plan(request_for([4_000_000, u32(second), 2_000_000], three_sites, 2))
  expect sites_of(found) == if second > 3_000_000 { [0, 2] } else { [0, 1] }
}

test "a swap that leaves one more person beyond the target is refused, whatever it saves"
    with Travel = two_towns([each(31, none), 0, 90]) {
  found = plan(request_for([100, 100, 1], three_sites, 2))
  expect sites_of(found) == [0, 1] and found.score.beyond_target == 0
}

test "a required stop is never swapped out" with Travel = two_towns([30, 0, 90]) {
  expect sites_of(plan(request_for([100, 100, 1], [:candidate, :required, :candidate], 2)))
    == [0, 1]
}

test "a swap may change who's beyond the target, if there are no more of them"
    with Travel = timetable([[0, 20, 90], [90, 20, 0], [31, 0, 90], [40, 40, 30]]) {
  found = plan(request_for([101, 100, 1, 1], three_sites, 2))
  expect found.steps.map(step => step.score.beyond_target) == [1, 1, 1]
  expect sites_of(found) == [0, 2] and found.villages_beyond_target == [2]
}

test "a swap may leave a village unserved, if it was already beyond the target"
    with Travel = two_towns([none, 40, none]) {
  found = plan(request_for([100, 100, 1], three_sites, 2))
  expect found.steps.map(step => step.change.removed) == [none, none, 1]
  expect sites_of(found) == [0, 2] and found.unserved_residents == 1
}

test "even the longest cutoff can be outweighed by an hour saved for a city"
    with Travel = timetable([[0, 3600], [none, 0]]) {
  city = u32(each(1_100_000, 1_200_000))
  found = plan(Request { ..request_for([city, 1], [:candidate, :candidate], 1), cutoff: most })
  expect found.unserved_residents == if city == 1_200_000 { 1 } else { 0 }
}

test "a site that only looked best is put aside as soon as that's clear"
    with Travel = Timetable { routes: List.filled(4, [route(10, 95), route(20, 20)]) } {
  expect sites_of(plan(request_for([1, 1, 1, 1], [:candidate, :candidate], 1))) == [1]
  expect Travel.exact_time.calls.count(call => call.args.site == 0) == 1
}

test "a site may only tie with the next, but its last exact time can still lose it the lead" {
  rival = u32(each(19, 20))
  with Travel = Timetable { routes: [[route(10, 20), route(rival, rival)]] } {
    expect sites_of(plan(request_for([1], [:candidate, :candidate], 1)))
      == if rival == 20 { [0] } else { [1] }
  }
}

// The swap from the middle would send the last two villages to site 0, which is beyond the target.
test "a swap is put aside at the first exact time that leaves more people beyond the target"
    with Travel = Timetable {
      routes: [
        [route(0, 0), route(20, 20), route(90, 90)],
        [route(90, 90), route(20, 20), route(0, 0)],
        [route(20, 31), route(0, 0), route(90, 90)],
        [route(20, 31), route(0, 0), route(90, 90)],
      ],
    } {
  expect sites_of(plan(request_for([100, 100, 1, 2], three_sites, 2))) == [0, 1]
  expect Travel.exact_time(village: 3, site: 0) called
  expect Travel.exact_time(village: 2, site: 0) never called
}

// Site 0 is known to save at least 500 s by the time that site 1 has faded from 530 s to 480 s.
test "a site isn't asked about once another is sure to beat it"
    with Travel = Timetable {
      routes: [
        [route(10, 50), route(100, none)],
        [route(99, 99), route(100, none)],
        [route(100, none), route(50, 55)],
        [route(100, none), route(70, 70)],
      ],
    } {
  expect sites_of(plan(request_for([10, 1, 10, 1], [:candidate, :candidate], 1))) == [0]
  expect Travel.exact_time(village: 3) never called
}

test "a bound that's too high stops the search"
    with Travel = Timetable { routes: [[route(21, 20)]] } {
  expect plan(request_for([1], [each(Site.all)], 1)) fails BoundTooHigh {
    village: 0,
    site: 0,
    bound: 21,
    exact: 20,
  }
}

test "a bound that's too high is caught when it's only asked about to see who's out of reach"
    with Travel = Timetable { routes: [[route(21, 20)]] } {
  request = request_for([1], [:candidate], 0)
  expect plan(request) succeeds
  expect plan(Request { ..request, goal: 0 }) fails BoundTooHigh { village: 0, site: 0, .. }
}

// Site 0 would save the town the most time, but only leads while it may reach the larger hamlet.
test "with a goal, a site is first asked about the people that it may bring within the target"
    with Travel = Timetable {
      routes: [
        [route(50, 50), route(100, none)],
        [route(20, 31), route(100, none)],
        [route(100, none), route(10, 10)],
      ],
    } {
  request = Request { ..request_for([1000, 2, 1], [:candidate, :candidate], 1), goal: 0 }
  expect plan(request).steps[0].change.added == 1
  expect Travel.exact_time.calls[0].args.village == 1
  expect Travel.exact_time(village: 0) never called
}

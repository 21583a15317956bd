import ./helpers { Timetable, request_for, route, timetable }
import ./journeys { Estimate }
import ./moves { Move }
import ./request { Score, Site }

const two_sites: List<Site> = [:candidate, :candidate]

fn asked() -> List<(Size, Size)> {
  Travel.exact_time.calls.map(call => (call.args.village, call.args.site))
}

test "a layout is scored by bounds until it's settled"
    with Travel = timetable([[20, 90], [40, 90]]) {
  request = request_for([1, 10], two_sites, 2)
  var journeys = Journeys.new(2, 2, 100)
  var layout = Layout.new([0, 1], request, journeys)
  expect layout.score == Score { total_seconds: 210, beyond_target: 0 } and asked().is_empty()

  settle(edit layout, request, edit journeys)
  expect layout.score == Score { total_seconds: 420, beyond_target: 10 }
  expect asked() == [(1, 0), (0, 0)]
}

test "a new stop is only asked about where it could shorten someone's journey"
    with Travel = Timetable {
      routes: [
        [route(20, 20), route(19, 25)],
        [route(20, 20), route(20, 25)],
        [route(20, 20), route(0, 5)],
      ],
    } {
  request = request_for([1, 1, 0], two_sites, 2)
  var journeys = Journeys.new(3, 2, 100)
  var first = Layout.new([0], request, journeys)
  settle(edit first, request, edit journeys)

  var second = first.after(Move { added: 1, removed: none }, request, journeys)
  expect second.score.total_seconds == 39
  settle(edit second, request, edit journeys)
  expect second.score.total_seconds == 40
  expect asked() == [(0, 0), (1, 0), (0, 1)]
}

test "a bound that only ties with an exact time can't shorten the journey, so isn't asked about"
    with Travel = Timetable { routes: [[route(20, 25), route(20, 20)]] } {
  request = request_for([1], two_sites, 2)
  var journeys = Journeys.new(1, 2, 100)
  journeys.make_exact(0, 1)
  var layout = Layout.new(each([0, 1], [1, 0]), request, journeys)
  settle(edit layout, request, edit journeys)
  expect layout.time(0) == Estimate { seconds: 20, is_exact: true }
  expect Travel.exact_time(site: 0) never called
}

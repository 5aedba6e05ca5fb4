import ./helpers { tons }

fn verdicts(needs: List<Range>, salt: Range?) -> List<Verdict> {
  var held = Map<Text, Range>()
  if salt is some(range) { held["north"] = range }
  routes = needs.map(need => Route { name: "hill", shed: "north", need })
  cover(routes, held).map(coverage => coverage.verdict)
}

test "routes share the shed's salt" {
  expect verdicts([tons(10, 10), tons(10, 10), tons(10, 10), tons(10, 10)], tons(20, 30))
    == [:covered, :covered, :uncertain, :short]
}

test "a small route doesn't pass a large one that comes first" {
  expect verdicts([tons(25, 25), tons(1, 1)], tons(20, 30)) == [:uncertain, :uncertain]
}

test "a route is covered by the most it needs, and short by the least" {
  expect verdicts([tons(15, 21)], tons(20, 30)) == [:uncertain]
  expect verdicts([tons(30, 40)], tons(20, 30)) == [:uncertain]
}

test "one pound too few isn't enough" {
  expect verdicts([tons(20, 20)], Range { low: 39_999, high: 99_999 }) == [:uncertain]
}

test "a shed with no figures covers nothing" { expect verdicts([tons(0, 0)], none) == [:disputed] }

test "only a route with a truck is let off for taking nothing" {
  expect verdicts([tons(40, 40), tons(0, 0), tons(0, 1)], tons(20, 30)) == [:short, :short, :short]
}

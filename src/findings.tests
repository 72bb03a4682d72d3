import ./samples { card, sample }

test "a shared peak goes to the first substance that explains it" {
  var found = sample([(300, 1), (100, 1), (400, 1), (200, 1), (200, 2)])
  expect found.propose(card("first", [(101, 1), (202, 1)]))
  expect found.propose(card("second", [(200, 1), (297, 1), (405, 1)]))
  expect found.measured.map(peak => peak.spacing) == [100, 200, 200, 300, 400]
  expect found.measured.map(peak => found.explainer(peak)) == [0, 0, 0, 1, none]
}

test "a substance that explains nothing new is turned away" {
  var found = sample([(100, 1), (200, 1), (300, 1)])
  expect found.propose(card("first", [(100, 1), (200, 1)]))
  expect not found.propose(card("twin", [(100, 1), (200, 1), (304, 1)]))
  expect found.proposed.map(added => added.name) == ["first"]
}

test "a peak is missing if nothing was measured near it" {
  missing =
    sample([(100, 1), (200, 1)]).missing_from(card("x", [(98, 1), (99, 1), (202, 1), (203, 1)]))
  expect missing.map(peak => peak.spacing) == [98, 203]
}

test "nothing explains an empty sample" {
  var found = sample([])
  expect not found.propose(card("x", [(100, 1), (200, 1)]))
}

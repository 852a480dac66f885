import ./helpers { records_of }

test "a saved record counts once, and not at all if it's sent again" {
  sent = records_of([(0, 900), (2, 710), (2, 710)])
  expect merge(sent, records_of([(2, 710), (1, 705), (0, 900), (1, 705)]))
    == sent + records_of([(1, 705)])
}

test "a repeat has both the same timestamp and the same mileage" {
  (sent, saved) = (records_of([(1, 500)]), records_of([(1, 501), (2, 500), (2, 501)]))
  expect merge(sent, saved) == sent + saved
}

test "either list may be empty" {
  twice = records_of([(1, 500), (1, 500)])
  expect merge(twice, []) == twice
  expect merge([], twice) == records_of([(1, 500)])
}

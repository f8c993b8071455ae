expect opening_samples([true, false, false, true, false], true) == [1, 4]
expect opening_samples([true, false, false, true, false], false) == [3]
expect opening_samples([], true) == []

// The relay samples every 1000 µs, and places the fault within `doubt` before 0.
fn seen(recording: Int, first_open: Int, doubt: Int?) -> Opening {
  onset = doubt.map(width => Onset { earliest: -width, likeliest: 0, latest: 0 })
  Opening { recording, last_closed: first_open - 1000, first_open, onset }
}

test "one relay orders its own openings, unless they're in the same sample" {
  doubt = each(none, some(5000))
  expect seen(0, 50_000, doubt).is_known_before(seen(0, 51_000, doubt))
  expect not seen(0, 51_000, doubt).is_known_before(seen(0, 50_000, doubt))
  expect not seen(0, 50_000, doubt).is_known_before(seen(0, 50_000, doubt))
}

test "two relays' openings have an order only if they're further apart than the doubt" {
  expect seen(0, 50_000, 2000).is_known_before(seen(1, 53_000, 2000))
  expect not seen(0, 50_000, 2000).is_known_before(seen(1, 52_999, 2000))
  expect not seen(1, 52_999, 2000).is_known_before(seen(0, 50_000, 2000))
}

test "an opening that's close to two others doesn't hide their order" {
  all = [seen(0, 50_000, 2000), seen(1, 52_000, 2000), seen(2, 54_000, 2000), seen(3, 90_000, 2000)]
  expect all.map(opening => opening.places(all)) == [(1, 2), (1, 3), (2, 3), (4, 4)]
}

test "an unaligned relay's opening has no order against another relay's, however far apart" {
  expect not seen(0, 50_000, none).is_known_before(seen(1, 900_000, 0))
  expect not seen(0, 50_000, 0).is_known_before(seen(1, 900_000, none))
}

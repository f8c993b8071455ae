expect opening_samples([true, false, false, true, false], true) == [1, 4]
expect opening_samples([true, false, false, true, false], false) == [3]
expect opening_samples([], true) == []

// The relay samples every 1000 µs, and places the fault within `doubt` before 0.
fn seen(recording: Int, first_open: Int, doubt: Int?) -> Opening {
  onset = doubt.map(width => Onset { earliest: -width, likeliest: 0, latest: 0 })
  Opening { recording, last_closed: first_open - 1000, first_open, onset }
}

test "one relay orders its own openings, unless they're in the same sample" {
  doubt = each(none, some(5000))
  expect seen(0, 50_000, doubt).is_known_before(seen(0, 51_000, doubt))
  expect not seen(0, 51_000, doubt).is_known_before(seen(0, 50_000, doubt))
  expect not seen(0, 50_000, doubt).is_known_before(seen(0, 50_000, doubt))
}

test "two relays' openings have an order only if they're further apart than the doubt" {
  expect seen(0, 50_000, 2000).is_known_before(seen(1, 53_000, 2000))
  expect not seen(0, 50_000, 2000).is_known_before(seen(1, 52_999, 2000))
  expect not seen(1, 52_999, 2000).is_known_before(seen(0, 50_000, 2000))
}

test "an opening that's close to two others doesn't hide their order" {
  all = [seen(0, 50_000, 2000), seen(1, 52_000, 2000), seen(2, 54_000, 2000), seen(3, 90_000, 2000)]
  expect all.map(opening => opening.places(all)) == [(1, 2), (1, 3), (2, 3), (4, 4)]
}

test "an unaligned relay's opening has no order against another relay's, however far apart" {
  expect not seen(0, 50_000, none).is_known_before(seen(1, 900_000, 0))
  expect not seen(0, 50_000, 0).is_known_before(seen(1, 900_000, none))
}

fn Opening.tied_to(self, other: Int, within: Leeway) -> Opening {
  Opening { ..self, onset: @onset.map(onset => onset.widened(within)), tie: Tie { other, within } }
}

test "between tied relays, only their leeway counts, whether they're aligned or not" {
  doubt = each(none, some(0), some(20_000))
  owner = seen(0, 50_000, doubt)
  expect owner.is_known_before(seen(1, 51_500, doubt).tied_to(0, 500))
  expect not owner.is_known_before(seen(1, 51_499, doubt).tied_to(0, 500))
  expect seen(1, 48_500, doubt).tied_to(0, 500).is_known_before(owner)
  expect not seen(1, 48_501, doubt).tied_to(0, 500).is_known_before(owner)
}

test "two that are tied to the same relay add their leeways, but one alone needs none" {
  doubt = each(none, some(20_000))
  first = seen(1, 50_000, doubt).tied_to(0, 500)
  expect first.is_known_before(seen(2, 51_800, doubt).tied_to(0, 300))
  expect not first.is_known_before(seen(2, 51_799, doubt).tied_to(0, 300))
  expect first.is_known_before(seen(1, 51_000, doubt).tied_to(0, 500))
}

test "a tie gives no order against a relay on another clock" {
  expect not seen(1, 50_000, none).tied_to(0, 0).is_known_before(seen(2, 900_000, none))
  expect not seen(1, 50_000, none)
    .tied_to(0, 0)
    .is_known_before(seen(3, 900_000, none).tied_to(2, 0))
  expect seen(1, 50_000, 2000).tied_to(0, 500).is_known_before(seen(2, 53_500, 2000))
  expect not seen(1, 50_000, 2000).tied_to(0, 500).is_known_before(seen(2, 53_499, 2000))
}

fn band(low: ListedGrams, end: ListedGrams?) -> Band { Band { low, end, unit: :g } }
fn range(low: Grams, end: Grams?) -> Range { Range { low, end } }

test "a band is converted by its yield" {
  expect band(1000, 2000).to_whole(5000) == range(2000, 4000)
  expect band(4000, none).to_whole(8000) == range(5000, none)
  expect band(0, 1).to_whole(10_000) == range(0, 1)
}

test "a fish that trims to a fraction of a gram under the band is left out" {
  // At 66.7%, 1499 g trims to 999.8 g, 2998 g to 1999.7 g and 2999 g to 2000.3 g.
  expect band(1000, 2000).to_whole(6670) == range(1500, 2999)
}

test "the heaviest band converts at the lowest yield" {
  expect band(999_999, 1_000_000).to_whole(1) == range(9_999_990_000, 10_000_000_000)
}

test "neighboring bands stay neighbors" (yield: Percent) {
  expect band(1000, 2000).to_whole(yield).end == band(2000, 4000).to_whole(yield).low
}

test "a limit moves inward to the next step, even if the one outside is nearer" {
  expect range(676, 1622).narrowed_to(10) == range(680, 1620)
  expect range(1010, 1990).narrowed_to(50) == range(1050, 1950)
  expect range(1001, none).narrowed_to(1000) == range(2000, none)
  expect range(0, 1000).narrowed_to(each(1, 10, 1000)) == range(0, 1000)
}

test "a range that holds no whole step can't be set, even if it's wider than a step" {
  expect each(range(1010, 1020), range(1000, 1049), range(1001, 1099)).narrowed_to(50) is none
  expect range(1001, 1100).narrowed_to(50) == range(1050, 1100)
}

test "the heaviest limit can move up to a step" {
  expect band(1_000_000, none).to_whole(1).narrowed_to(999) == range(10_000_000_989, none)
}

test "ranges that only touch don't overlap" {
  expect not range(1, 3).overlaps(range(3, none))
  expect range(1, 4).overlaps(range(3, none))
}

test "only an open range contains an open range" {
  expect range(1, none).contains(range(1, none))
  expect range(1, 9).contains(range(1, 9))
  expect not range(1, 9).contains(range(2, none))
  expect not range(1, 9).contains(range(0, 9))
}

test "overlapping ranges are cut at every edge" {
  expect cut_at_edges([range(20, none), range(10, 30), range(10, 20)])
    == [range(0, 10), range(10, 20), range(20, 30), range(30, none)]
  expect cut_at_edges([]) == [range(0, none)]
  expect cut_at_edges([range(0, none)]) == [range(0, none)]
}

test "a piece is inside a range or clear of it" (limits: List<(u8, u8?)>) {
  ranges = limits.map(((low, width)) => range(low, width.map(grams => Int(low) + grams + 1)))
  for piece in cut_at_edges(ranges) {
    expect ranges.all(whole => whole.contains(piece) or not whole.overlaps(piece))
  }
}

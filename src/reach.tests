import ./plain_plan { most_links }

// The islands are all of net 0.
fn islands_with(open: [Int]) -> Islands {
  var islands = Islands.new()
  for count in open { islands.grow(islands.add(0), count) }
  islands
}

test "the reach is the most links that can be made, for any five small islands" {
  open = [each(0..4), each(0..4), each(0..4), each(0..3), each(0..3)]
  expect islands_with(open).reach(0) == most_links(open)
}

test "a link may not use up two islands that another needs" {
  expect not islands_with([1, 1, 3]).may_link(0, 1, spare_holes: 0)
  expect islands_with([1, 1, 3]).may_link(0, 1, spare_holes: 1)
  expect islands_with([1, 1, 3]).may_link(0, 2, spare_holes: 0)
  expect islands_with([1, 1, 1]).may_link(0, 1, spare_holes: 0)
  expect not islands_with([3, 3]).may_link(0, 0, spare_holes: 0)
}

test "a link or a change in room has the effect on the reach that was foreseen" {
  (a, b, rest) = (each(1..4), each(1..3), [each(0..4), each(0..3)])
  before = most_links([a, b] + rest)
  var islands = islands_with([a, b] + rest)
  for more in -a..3 {
    expect islands.gain(0, more) == most_links([a + more, b] + rest) - before
  }

  spare_holes = each(0, 1)
  after = most_links([a + b - 2 + spare_holes] + rest)
  expect islands.may_link(0, 1, spare_holes) == (after >= before - 1)
  islands.link(0, 1, spare_holes)
  expect islands.reach(0) == after
}

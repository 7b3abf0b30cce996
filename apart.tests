import ./tracks { Coordinate }

fn line(x: Coordinate, y: Coordinate, to_x: Coordinate, to_y: Coordinate) -> List<Sample> {
  [Sample(0s, x, y), Sample(1s, to_x, to_y)]
}

test "parallel lanes are far apart unless they touch, at any slant" {
  expect shown_apart_by_direction(line(0, 0, 90, 0), line(95, 1.000001, 5, 1.000001), 1_000_000)
  expect not shown_apart_by_direction(line(0, 0, 90, 0), line(95, 1, 5, 1), 1_000_000)
  expect shown_apart_by_direction(line(0, 0, 30, 40), line(4, -3, 34, 37), 4_999_999)
  expect not shown_apart_by_direction(line(0, 0, 30, 40), line(4, -3, 34, 37), 5_000_000)
}

test "a path isn't judged by its ends alone" {
  detour = [Sample(0s, 0, 9), Sample(1s, 5, 1), Sample(2s, 10, 9)]
  expect shown_apart_by_direction(detour, line(0, 0, 10, 0), 999_999)
  expect not shown_apart_by_direction(detour, line(0, 0, 10, 0), 1_000_000)
  expect not shown_apart_by_direction(line(0, 0, 10, 0), detour, 1_000_000)
}

test "things that stand still, or have no direction between them, are judged too" {
  expect shown_apart_by_direction([Sample(0s, 0, 0, 2)], [Sample(0s, 0, 0)], 1_000_000)
  expect not shown_apart_by_direction([Sample(0s, 0, 0)], [Sample(0s, 0, 0)], 0)
  expect not shown_apart_by_direction(line(-5, 0, 5, 0), line(0, -5, 0, 5), 0)
}

test "legs that cross at different heights are far apart, wherever they cross" {
  above = [Sample(0s, 0, -10, 1.000001), Sample(1s, 900, 80, 1.000001)]
  expect shown_apart_by_direction(above, line(0, 0, 1000, 0), 1_000_000)
  expect not shown_apart_by_direction(above, line(0, 0, 1000, 0), 1_000_001)
}

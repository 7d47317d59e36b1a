import ./outline { Corner, Outline }

fn fixed(clearance: Clearance, corners: [Corner]) -> Occupant {
  Occupant.fixed(Body { name: "it", clearance, outline: Outline(corners) })
}

fn nearby(first: Occupant, second: Occupant) -> Pairing {
  measure(first, second, 500) else panic("the test put them nearby")
}

test "the larger clearance decides, whichever has it, and meeting it exactly is enough" {
  (required, is_allowed) = each((500, true), (501, false))
  (first, second) = each((required, 10), (10, required))
  pairing = nearby(fixed(first, [(0, 0)]), fixed(second, [(300, 400)]))
  expect pairing.required == required
  expect pairing.is_allowed() == is_allowed
  expect pairing.spare_millimeters() == if is_allowed { 0 } else { -10 }
}

test "a shortfall too small for a float is a conflict, and is shown as one" {
  // The fence leans by one part in 2 billion, so the distance is 750 (1 - 1.25e-19).
  fence = fixed(0, [(-2_000_000_000, -1), (2_000_000_000, 1)])
  pairing = nearby(fence, fixed(750, [(0, 750)]))
  expect not pairing.is_allowed()
  expect pairing.millimeters() == 7499
}

test "with no clearance at all, outlines still can't touch, cross or lie inside each other" {
  apron = fixed(0, [(0, 0), (9000, 0), (9000, 9000), (0, 9000)])
  corners: List<Corner> = each([(0, 5)], [(-5, 5), (5, 5)], [(4500, 4500)])
  expect not nearby(apron, fixed(0, corners)).is_allowed()
  expect not nearby(fixed(0, corners), apron).is_allowed()
  expect nearby(apron, fixed(0, [(-1, 5)])).is_allowed()
}

test "a pairing is nearby until it has the whole margin to spare" {
  expect measure(fixed(100, [(0, 0)]), fixed(0, [(149, 0)]), 50) is not none
  expect measure(fixed(100, [(0, 0)]), fixed(0, [(150, 0)]), 50) is none
}

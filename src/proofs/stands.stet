// What a stand's own clearance does to a pairing, and what it never does.
part of pairing

// Each command measures with its own margin, and with either stand first.
pub proof fn order_of_stands_is_ignored(
  first: Occupant,
  second: Occupant,
  there: Pairing,
  back: Pairing,
) {
  require there.is_right(first, second), back.is_right(second, first)

  claim there.required == back.required and there.has_room() == back.has_room()

  if may_coexist(first, second) { either_way_round(first, second) }
  if may_coexist(second, first) { either_way_round(second, first) }
}

// Nothing is allowed nearer to an aircraft than its stand asks. Nor can any stand's clearance let
// something come nearer than the type itself needs.
pub proof fn no_clearance_is_lost(parked: Occupant, aircraft: Body, stand: Stand, other: Occupant) {
  require parked.is_parked(aircraft, stand), may_coexist(parked, other)

  claim outlines_clear(parked.shape, other.shape, stand.clearance * stand.clearance, 1)
  claim outlines_clear(parked.shape, other.shape, aircraft.clearance * aircraft.clearance, 1)

  kept = parked.clearance * parked.clearance
  outlines_clear_by_less(parked.shape, other.shape, kept, 1, stand.clearance * stand.clearance)
}

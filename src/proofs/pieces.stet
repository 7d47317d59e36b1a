// An open line is as good as its straight pieces, each taken as an obstacle of its own.
part of pairing

pub proof fn line_is_its_pieces(
  parked: Occupant,
  line: Body,
  fixed: Occupant,
  pieces: [Body],
  fixed_pieces: [Occupant],
) {
  spec corners = line.outline.corners

  require line.outline.is_open, fixed.is_fixed(line)
  require pieces.size == corners.size - 1 > 0, fixed_pieces.size == pieces.size
  require every i, piece in pieces {
    piece.outline.corners == [corners[i], corners[i + 1]]
      and piece.clearance == line.clearance
      and fixed_pieces[i].is_fixed(piece)
  }

  claim may_coexist(parked, fixed) == every piece in fixed_pieces { may_coexist(parked, piece) }

  sides = fixed.shape.sides
  prove every i in 0..pieces.size {
    may_coexist(parked, fixed_pieces[i]) == avoids(parked, sides[i].edge, line.clearance)
  } by {
    piece_is_its_edge(parked, fixed_pieces[i], sides[i].edge)
  }

  // The side at the last corner is only the end of the one before it.
  avoids_less(parked, sides[pieces.size].edge, sides[pieces.size - 1].edge, line.clearance)
  sides_decide(parked, fixed)
}

// The edge keeps both clearances from the aircraft, doesn't meet it and isn't inside it.
spec fn avoids(parked: Occupant, edge: Edge, clearance: Clearance) -> Bool {
  opaque
  (every side in parked.shape.sides {
    edges_clear(side.edge, edge, parked.clearance * parked.clearance, 1)
      and edges_clear(side.edge, edge, clearance * clearance, 1)
      and not edges_meet(side.edge, edge)
  })
    and every share: Share {
      if share.is_valid() { not parked.shape.surrounds(edge.at(share)) }
    }
}

spec fn has_no_inside(shape: Shape) -> Bool {
  every place: Place { not shape.surrounds(place) }
}

proof fn sides_decide(parked: Occupant, fixed: Occupant) {
  require has_no_inside(fixed.shape)
  claim may_coexist(parked, fixed)
    == every side in fixed.shape.sides { avoids(parked, side.edge, fixed.clearance) }
}

// A shape of two corners goes along the edge and then back.
proof fn piece_is_its_edge(parked: Occupant, piece: Occupant, edge: Edge) {
  spec sides = piece.shape.sides

  require sides.size == 2
  require sides[0].edge.start.place() == edge.start.place()
  require sides[0].edge.end_place() == edge.end_place()

  claim may_coexist(parked, piece) == avoids(parked, edge, piece.clearance)

  // With no inside, only its two sides matter, and each covers just what the edge does.
  two_sides_have_no_inside(piece.shape)
  sides_decide(parked, piece)
  avoids_less(parked, edge, sides[0].edge, piece.clearance)
  avoids_less(parked, sides[0].edge, edge, piece.clearance)
  avoids_less(parked, sides[1].edge, edge, piece.clearance)
}

proof fn two_sides_have_no_inside(shape: Shape) {
  require shape.sides.size == 2
  claim has_no_inside(shape)

  if shape.is_open { return }
  prove every place: Place { not shape.surrounds(place) } by {
    ray_passes_both_ways(shape.sides[0].edge, shape.sides[1].edge, place)
  }
}

proof fn ray_passes_both_ways(there: Edge, back: Edge, place: Place) {
  require there.end_place() == back.start.place(), back.end_place() == there.start.place()
  claim there.is_east_of(place) == back.is_east_of(place)

  prove back.leftness(place) == -there.leftness(place)
}

// Each end of `inner` is one of the edge's.
spec fn lies_along(inner: Edge, edge: Edge) -> Bool {
  (inner.start.place() == edge.start.place() or inner.start.place() == edge.end_place())
    and (inner.end_place() == edge.start.place() or inner.end_place() == edge.end_place())
}

// How far along the edge a place on `inner` is.
spec fn share_along(inner: Edge, share: Share, edge: Edge) -> Share {
  from = if inner.start.place() == edge.start.place() { 0 } else { share.whole - share.part }
  to = if inner.end_place() == edge.start.place() { 0 } else { share.part }
  Share { part: from + to, whole: share.whole }
}

proof fn is_on_edge(inner: Edge, share: Share, edge: Edge) {
  require lies_along(inner, edge), share.is_valid()

  spec along = share_along(inner, share, edge)
  claim along.is_valid() and inner.at(share) == edge.at(along)
}

proof fn avoids_less(parked: Occupant, inner: Edge, edge: Edge, clearance: Clearance) {
  require lies_along(inner, edge)
  claim if avoids(parked, edge, clearance) { avoids(parked, inner, clearance) }

  if not avoids(parked, edge, clearance) { return }
  prove every share: Share {
    if share.is_valid() { not parked.shape.surrounds(inner.at(share)) }
  } by {
    is_on_edge(inner, share, edge)
  }

  prove every side in parked.shape.sides {
    edges_clear(side.edge, inner, parked.clearance * parked.clearance, 1)
      and edges_clear(side.edge, inner, clearance * clearance, 1)
      and not edges_meet(side.edge, inner)
  }
}

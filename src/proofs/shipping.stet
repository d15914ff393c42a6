// Shows that neither a journey nor another leg makes a date later.

part of shipping

pub proof fn a_journey_never_makes_a_date_later(
  selection: Selection,
  limits: Limits,
  room: Celsius,
  journey: Journey,
) {
  require shelf_life.estimate(selection, limits, room) returns _
  require estimate(shelf_life.estimate(selection, limits, room), journey) returns _
  claim estimate(shelf_life.estimate(selection, limits, room), journey).days
    <= shelf_life.estimate(selection, limits, room).days

  in_room = shelf_life.estimate(selection, limits, room)
  shipped = estimate(in_room, journey)
  found = in_room.limiting
  life = found.worst()
  bound = Bound {
    attribute: found.attribute,
    batch: life.group.batch,
    leg_count: 0,
    cautious: life.cautious,
  }

  prove bound.is_of(life.group, found.attribute, life.scale.staleness(found.limit), [])
  bound_is_kept(bound, found, [], journey.legs, shipped.bounds)
  rounding_keeps_order(shipped.days, life.cautious, in_room.days)
}

pub proof fn more_legs_never_make_a_date_later(in_room: ShelfLife, short: Journey, long: Journey) {
  require short.legs.is_prefix_of(long.legs)
  require estimate(in_room, short) returns _, estimate(in_room, long) returns _
  claim estimate(in_room, long).days <= estimate(in_room, short).days

  bound = estimate(in_room, short).limiting
  extended = estimate(in_room, long)
  if in_room.assessments.first_where(each => bound.is_from(each, short.legs)) is some(found) {
    bound_is_kept(bound, found, short.legs, long.legs, extended.bounds)
  }
}

// A life on the first legs of a journey is among the bounds for all of it.
proof fn bound_is_kept(
  bound: Bound,
  found: Assessment,
  short: [Leg],
  long: [Leg],
  bounds: [Bound],
) {
  require short.is_prefix_of(long), bound.is_from(found, short), cover(bounds, found, long)
  claim any kept in bounds { kept.cautious == bound.cautious }

  prove every open in found.open_fits {
    if bound.is_of(open.group, found.attribute, open.scale.staleness(found.limit), short) {
      0 <= bound.leg_count <= long.size and every kept in bounds {
        if kept.leg_count == bound.leg_count
            and kept.is_of(open.group, found.attribute, open.scale.staleness(found.limit), long) {
          kept.cautious == bound.cautious
        }
      }
    }
  }
}

proof fn rounding_keeps_order(earlier: Int, life: Days, later: Int) {
  require F64(earlier) <= life < F64(later) + 1.0
  claim earlier <= later
}

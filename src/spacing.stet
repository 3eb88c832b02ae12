// Keeps the gaps in one line apart.

import ./cutting { Gap }

// A gap, and the id of the label that it's for.
pub data Opening { gap: Gap, label: Int }

pub type Spacing {
  pub readonly min_distance: F64,
  // The line's length, if it's a ring: one that's closed, or whose ends meet.
  pub readonly lap: F64?,
  // In order along the line.
  pub readonly openings: List<Opening>,
}
  claim @min_distance >= 0.0
  claim every opening in @openings { opening.gap.from.distance <= opening.gap.to.distance }
  // Any two gaps are the minimum distance apart, and on a ring they are the other way round too.
  claim every later in 0..@openings.size {
    every earlier in 0..later {
      @openings[earlier].gap.to.distance + @min_distance <= @openings[later].gap.from.distance
    }
  }
  claim if @lap is some(lap) {
    every later in 0..@openings.size {
      every earlier in 0..later {
        @openings[later].gap.to.distance + @min_distance
          <= @openings[earlier].gap.from.distance + lap
      }
    }
  }

pub fn Spacing.new(min_distance: F64, lap: F64?) -> Spacing {
  require min_distance >= 0.0

  Spacing { min_distance, lap, openings: [] }
}

// Whether a gap is the minimum distance from all the others.
pub fn Spacing.is_far_enough(self, gap: Gap) -> Bool { @slot_for(gap) is not none }

// The labels that would have to go before there was room for a gap.
pub fn Spacing.too_near(self, gap: Gap) -> List<Int> {
  @openings.filter_map(other => {
    is_before = other.gap.from.distance < gap.from.distance
    (first, last) = if is_before { (other.gap, gap) } else { (gap, other.gap) }
    is_clear = is_well_before(first, last, @min_distance)
      and (@lap is not some(lap) or last.to.distance + @min_distance <= first.from.distance + lap)
    if is_clear { none } else { some(other.label) }
  })
}

// Returns false, and changes nothing, if the gap is too near another.
pub fn Spacing.try_add(edit self, opening: Opening) -> Bool {
  require opening.gap.from.distance <= opening.gap.to.distance

  claim every each in @openings {
    (result and identical(each, opening)) or any kept in old @openings { identical(each, kept) }
  }

  slot = @slot_for(opening.gap) else return false
  @openings.insert(slot, opening)
  true
}

pub fn Spacing.remove(edit self, label: Int) { @openings.retain(opening => opening.label != label) }

// Returns where the gap belongs in the list, if it's far enough from all the others.
fn Spacing.slot_for(self, gap: Gap) -> Int? {
  // It's compared with just its neighbors, and the first and last. That's enough to clear them all.
  claim if result is some(slot) and gap.from.distance <= gap.to.distance {
    0 <= slot <= @openings.size and every index, other in @openings {
      if index < slot {
        are_apart(other.gap, gap, @min_distance, @lap)
      } else {
        are_apart(gap, other.gap, @min_distance, @lap)
      }
    }
  }

  (count, distance) = (@openings.size, @min_distance)
  slot = @openings.partition_point(each => each.gap.from.distance < gap.from.distance)
  if slot > 0 and not is_well_before(@openings[slot - 1].gap, gap, distance) { return none }
  if slot < count and not is_well_before(gap, @openings[slot].gap, distance) { return none }

  if @lap is some(lap) and count > 0 {
    first = if slot == 0 { gap } else { @openings[0].gap }
    last = if slot == count { gap } else { @openings[count - 1].gap }
    if not last.to.distance + distance <= first.from.distance + lap { return none }
  }

  slot
}

// Whether `distance` is left from one gap to a later one, and on a ring from that round to the
// first.
pub spec fn are_apart(earlier: Gap, later: Gap, distance: F64, lap: F64?) -> Bool {
  earlier.to.distance + distance <= later.from.distance
    and if lap is some(length) {
      later.to.distance + distance <= earlier.from.distance + length
    } else {
      true
    }
}

pub proof fn Spacing.keeps_any_less(self, distance: F64) {
  require 0.0 <= distance <= @min_distance

  claim every later, opening in @openings {
    every earlier in 0..later {
      are_apart(@openings[earlier].gap, opening.gap, distance, @lap)
    }
  }
}

fn is_well_before(a: Gap, b: Gap, distance: F64) -> Bool {
  a.to.distance + distance <= b.from.distance
}

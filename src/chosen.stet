// Which child is chosen to end up in on it, and the terms that the game's claims use for that.
// `mind.Stage` says how being chosen, being in on it and knowing differ.
must only panic explicitly

import ./park { Place }
import ./pupil { Pupil }

// A tie goes to the first in the list, who is the eldest.
pub fn boldest(pupils: [Pupil]) -> Int {
  require pupils.size > 0

  claim every each in pupils { each.mind.confidence <= pupils[result].mind.confidence }

  pupils.find_max_by(each => each.mind.confidence) else never
}

// The children can see who rides most boldly, but not how far another child trusts him, or what he
// has got away with.
pub proof fn boldest_keeps_secrets(a: [Pupil], b: [Pupil]) {
  require a.size > 0 and a.size == b.size
  require every index in 0..a.size { a[index].mind.confidence == b[index].mind.confidence }

  claim boldest(a) == boldest(b)
}

// Nobody is more confident than this child, and nobody who's as confident is older.
pub spec fn should_be_chosen(rider: Pupil, pupils: [Pupil]) -> Bool {
  every other in pupils {
    other.mind.confidence < rider.mind.confidence
      or (other.mind.confidence == rider.mind.confidence and Int(rider.child) <= Int(other.child))
  }
}

// The only step that riding can take is from being chosen to being in on it.
pub spec fn keeps_stage(before: Pupil, after: Pupil) -> Bool {
  after.mind.stage == before.mind.stage
    or (before.mind.stage == :chosen and after.mind.stage == :in_on_it)
}

// The chosen child is among the home straight's windows, and isn't in on it yet. The next time
// that he lets go, that will change.
pub spec fn is_about_to_find_out(rider: Pupil, place: Place) -> Bool {
  rider.mind.stage == :chosen and park.is_on_home_straight(place)
}

// This stays true once the child is in on it.
pub spec fn has_been_chosen(rider: Pupil) -> Bool { rider.mind.stage != :learning }

pub spec fn count_chosen(pupils: [Pupil]) -> Int { pupils.count(each => has_been_chosen(each)) }

pub spec fn have_same_chosen(a: [Pupil], b: [Pupil]) -> Bool {
  a.size == b.size and every index, each in a {
    each.child == b[index].child and has_been_chosen(each) == has_been_chosen(b[index])
  }
}

pub spec fn count_in_on_it(pupils: [Pupil]) -> Int {
  pupils.count(each => each.mind.stage == :in_on_it)
}

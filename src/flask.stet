// When he may take his one swig of tea.
import ./father { Father }
import ./park { Place }
import ./pupil { Pupil }

pub type Refusal = empty | not_needed | too_soon

// Returns none if he may drink.
pub fn refusal(dad: Father, rider: Pupil, place: Place) -> Refusal? {
  if not dad.has_tea { return :empty }
  if dad.puff == father.max_puff { return :not_needed }

  // The home straight makes sure that the chosen child finds out, by leaving him too little puff to
  // hold on past all its windows. A swig would be enough.
  if rider.mind.stage == :chosen and park.is_on_home_straight(place) { return :too_soon }

  none
}

spec fn swigs_left(dad: Father) -> Int {
  if dad.has_tea { 1 } else { 0 }
}

// Every swig comes out of the flask, and nothing else empties or fills it.
pub spec fn accounts_for_tea(before: Father, after: Father) -> Bool {
  Father.drink.calls.size == swigs_left(before) - swigs_left(after)
}

// Builds stretches with chosen dice. Low throws make things happen, so an 11 brings nothing.
import ./mind { Roll, Whims }
import ./park { Place }
import ./pupil { Stretch }

pub const calm = Whims { hunch: 11, daydream: 11, mischief: 11 }
pub const jumpy = Whims { ..calm, hunch: 0 }
pub const naughty = Whims { ..calm, mischief: 0 }
pub const no_bump = 11

// With the defaults, nobody has a hunch or a wobble. A low `bump` brings a real wobble at a hazard.
pub fn stretch_at(place: Place, whims: Whims = calm, bump: Roll = no_bump) -> Stretch {
  Stretch { lap: 1, place, bump, flail: 0, whims }
}

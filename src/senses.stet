// What reaches the front of the bicycle. This is the only way that the father's grip can affect a
// child who hasn't looked back.
import ./father { Grip, Wind }
import ./park { Light, Place, Sound }

// `unlit` means that nothing casts a shadow here, and `missing` that his can't be found in the sun.
pub type Shadow = unlit | missing | joined | apart
pub type Breath = drowned_out | unheard | close | distant
pub type Footsteps = drowned_out | pounding | absent
pub type Reflection = no_glass | joined | apart

pub data Senses {
  shadow: Shadow,
  breath: Breath,
  footsteps: Footsteps,
  reflection: Reflection = :no_glass,
}

table shadow(light: Light, grip: Grip) -> Shadow {
  :shade      | _       => :unlit
  :sun_ahead  | _       => :missing
  :sun_behind | :hold   => :joined
  :sun_behind | :let_go => :apart
}

// A father who is honking sounds close from anywhere, and a fresh one can't be heard at all.
table breath(sound: Sound, wind: Wind, grip: Grip) -> Breath {
  :noisy  | _         | _       => :drowned_out
  :hushed | :fresh    | _       => :unheard
  :hushed | :honking  | _       => :close
  :hushed | :wheezing | :hold   => :close
  :hushed | :wheezing | :let_go => :distant
}

table footsteps(sound: Sound, grip: Grip) -> Footsteps {
  :noisy  | _       => :drowned_out
  :hushed | :hold   => :pounding
  :hushed | :let_go => :absent
}

// The home straight has windows to be seen in.
table reflection(is_on_home_straight: Bool, grip: Grip) -> Reflection {
  false | _       => :no_glass
  true  | :hold   => :joined
  true  | :let_go => :apart
}

pub fn perceive(place: Place, wind: Wind, grip: Grip) -> Senses {
  Senses {
    shadow: shadow(place.light, grip),
    breath: breath(place.sound, wind, grip),
    footsteps: footsteps(place.sound, grip),
    reflection: reflection(park.is_on_home_straight(place), grip),
  }
}

expect perceive(:rose_garden, :wheezing, :let_go)
  == Senses { shadow: :apart, breath: :distant, footsteps: :absent }

expect perceive(:rose_garden, :honking, :let_go)
  == Senses { shadow: :apart, breath: :close, footsteps: :absent }

expect perceive(:sundial, :fresh, :hold)
  == Senses { shadow: :missing, breath: :unheard, footsteps: :pounding }

expect perceive(:weir, :wheezing, :hold) == perceive(:weir, :wheezing, :let_go)
expect perceive(:palm_house, :fresh, :let_go).reflection == :apart

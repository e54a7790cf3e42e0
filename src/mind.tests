const calm = Whims { hunch: 11, daydream: 11, mischief: 11 }
const jumpy = Whims { hunch: 0, daydream: 11, mischief: 11 }
const no_bump = 11
const nothing = Senses { shadow: :unlit, breath: :drowned_out, footsteps: :drowned_out }
const everything = Senses { shadow: :apart, breath: :distant, footsteps: :absent }

test "each child attends only to their own kind of clue" {
  expect Mind.new(:checks_shadow).belief(:chatting, calm, everything) == :knows(:shadow_apart)
  expect Mind.new(:listens).belief(:chatting, calm, everything) == :knows(:distant_wheeze)
  expect Mind.new(:goes_quiet).belief(:chatting, calm, everything) == :content
}

test "a clue that's missing raises a doubt" {
  senses = Senses { shadow: :missing, breath: :unheard, footsteps: :absent }
  expect Mind.new(:checks_shadow).belief(:chatting, calm, senses) == :suspects(:no_shadow)
  expect Mind.new(:listens).belief(:chatting, calm, senses) == :suspects(:no_wheeze)
}

test "hunches grow likelier with no sign of him, and a sign settles them" {
  var mind = Mind.new(:listens)
  expect mind.belief(:chatting, jumpy, nothing) == :content
  mind.remember(:content, :yes, none)
  expect mind.hunch_odds() == 3
  expect mind.belief(:chatting, jumpy, nothing) == :suspects(:hunch)
  mind.remember(:content, :yes, none)
  expect mind.hunch_odds() == 6
  mind.remember(:reassured, :yes, none)
  expect mind.hunch_odds() == 0
}

test "one child goes quiet just when a hunch is coming" (hunch: Roll, daydream: Roll) {
  mind = Mind.new(:goes_quiet)
  whims = Whims { hunch, daydream, mischief: 0 }
  expect (mind.manner(whims, no_bump, false) == :quiet)
    == (mind.belief(:chatting, whims, nothing) == :suspects(:hunch))
}

test "a promise beats a doubt once a ride, and never beats evidence" {
  var mind = Mind.new(:listens)
  expect mind.looks_back(:chatting, :knows(:distant_wheeze), :promise)
  expect not mind.looks_back(:chatting, :suspects(:hunch), :promise)
  mind.remember(:suspects(:hunch), :promise, none)
  expect mind.looks_back(:chatting, :suspects(:hunch), :promise)
  mind.start_ride()
  expect not mind.looks_back(:chatting, :suspects(:hunch), :promise)
}

test "a broken promise is remembered all afternoon" {
  var mind = Mind { habit: :listens, trust: 10 }
  mind.remember(:knows(:distant_wheeze), :promise, :empty_hands)
  mind.start_ride()
  expect mind.trust == 6
  expect not mind.would_take_promise()
}

test "a child who has just been proved wrong lets one stretch go by" {
  var mind = Mind.new(:checks_shadow)
  mind.remember(:suspects(:no_shadow), :yes, :hand_on_seat)
  expect not mind.looks_back(:chatting, :knows(:shadow_apart), :yes)
  expect mind.looks_back(:chatting, :content, :no)
  mind.remember(:knows(:shadow_apart), :yes, none)
  expect mind.looks_back(:chatting, :knows(:shadow_apart), :yes)
}

test "fakes begin on smooth ground, and later move to the hazards" {
  naughty = Whims { ..calm, mischief: 0 }
  var mind = Mind.new(:listens)
  for stretches_ridden in 0..15 {
    expect (mind.manner(naughty, no_bump, false) == :faking) == (stretches_ridden >= 6)
    expect (mind.manner(naughty, no_bump, true) == :faking) == (stretches_ridden >= 11)
    mind.remember(:reassured, :yes, none)
  }
}

test "a faker who hears nobody running knows, but can't turn round to say so" {
  mind = Mind.new(:goes_quiet)
  expect mind.belief(:faking, calm, everything) == :knows(:no_footsteps)
  expect mind.belief(:faking, calm, nothing) == :content
  expect not mind.looks_back(:faking, :knows(:no_footsteps), :yes)
}

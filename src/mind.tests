import ./dice { calm, jumpy, naughty, no_bump }

const nothing = Senses { shadow: :unlit, breath: :drowned_out, footsteps: :drowned_out }
const everything = Senses { shadow: :apart, breath: :distant, footsteps: :absent }

test "each child attends only to their own kind of clue" {
  expect Mind.new(:checks_shadow).belief(:chatting, calm, everything) == :knows(:shadow_apart)
  expect Mind.new(:listens).belief(:chatting, calm, everything) == :knows(:distant_wheeze)
  expect Mind.new(:goes_quiet).belief(:chatting, calm, everything) == :content
}

test "a clue that's missing raises a doubt" {
  senses = Senses { shadow: :missing, breath: :unheard, footsteps: :absent }
  expect Mind.new(:checks_shadow).belief(:chatting, calm, senses) == :suspects(:no_shadow)
  expect Mind.new(:listens).belief(:chatting, calm, senses) == :suspects(:no_wheeze)
}

test "hunches grow likelier with no sign of him, and a sign settles them" {
  var mind = Mind.new(:listens)
  expect mind.belief(:chatting, jumpy, nothing) == :content
  mind.remember(:chatting, :content, :yes, :rode_on)
  expect mind.hunch_odds() == 3
  expect mind.belief(:chatting, jumpy, nothing) == :suspects(:hunch)
  mind.remember(:chatting, :content, :yes, :rode_on)
  expect mind.hunch_odds() == 6
  mind.remember(:chatting, :reassured, :yes, :rode_on)
  expect mind.hunch_odds() == 0
}

test "one child goes quiet just when a hunch is coming" (hunch: Roll, daydream: Roll) {
  mind = Mind.new(:goes_quiet)
  whims = Whims { hunch, daydream, mischief: 0 }
  expect (mind.manner(whims, no_bump, false) == :quiet)
    == (mind.belief(:chatting, whims, nothing) == :suspects(:hunch))
}

test "a promise beats a doubt once a ride, and never beats evidence" {
  var mind = Mind.new(:listens)
  expect mind.looks_back(:chatting, :knows(:distant_wheeze), :promise)
  expect not mind.looks_back(:chatting, :suspects(:hunch), :promise)
  mind.remember(:chatting, :suspects(:hunch), :promise, :rode_on)
  expect mind.looks_back(:chatting, :suspects(:hunch), :promise)
  mind.start_ride()
  expect not mind.looks_back(:chatting, :suspects(:hunch), :promise)
}

test "a broken promise is remembered all afternoon" {
  var mind = Mind { habit: :listens, trust: 10 }
  mind.remember(:chatting, :knows(:distant_wheeze), :promise, :caught)
  mind.start_ride()
  expect mind.trust == 6
  expect not mind.would_take_promise()
}

test "a child who has just been proved wrong lets one stretch go by" {
  var mind = Mind.new(:checks_shadow)
  mind.remember(:chatting, :suspects(:no_shadow), :yes, :wounded)
  expect not mind.looks_back(:chatting, :knows(:shadow_apart), :yes)
  expect mind.looks_back(:chatting, :content, :no)
  mind.remember(:chatting, :knows(:shadow_apart), :yes, :rode_on)
  expect mind.looks_back(:chatting, :knows(:shadow_apart), :yes)
}

test "from 6 confidence, 8 throws in 12 are a fake: on smooth ground first, and then at hazards" {
  (has_faked, has_hazard) = (each(false, true), each(false, true))
  mind = Mind { habit: :listens, confidence: each(0..16), has_faked }
  for mischief in 0..12 {
    expect (mind.manner(Whims { ..calm, mischief }, no_bump, has_hazard) == :fake_wobble)
      == (mind.confidence >= 6 and mischief < 8 and has_hazard == has_faked)
  }
}

test "a real wobble, or the quiet child's hunch, comes before a fake" {
  mind = Mind { habit: :goes_quiet, confidence: 6, has_faked: true }
  expect mind.manner(naughty, no_bump, true) == :fake_wobble
  expect mind.manner(naughty, 0, true) == :real_wobble
  expect mind.manner(Whims { ..jumpy, mischief: 0 }, no_bump, true) == :quiet
}

test "a faker who hears nobody running knows, but can't turn round to say so" {
  mind = Mind.new(:goes_quiet)
  expect mind.belief(:fake_wobble, calm, everything) == :knows(:no_footsteps)
  expect mind.belief(:fake_wobble, calm, nothing) == :content
  expect not mind.looks_back(:fake_wobble, :knows(:no_footsteps), :yes)
}

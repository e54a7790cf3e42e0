// Proof that a call changes no more than it should. The game calls nothing here.
part of pupil

// This rides one wobble twice, and returns the child who was called and the one who was told yes.
pub fn call_and_yes(pupil: Pupil, stretch: Stretch, wind: Wind, grip: Grip) -> (Pupil, Pupil) {
  require pupil.is_wobbling(stretch)

  // Calling a fake never leaves him worse off than playing along would.
  claim if pupil.manner(stretch) == :fake_wobble {
    result.0.mind.trust == result.1.mind.trust
      and result.0.stake.banked >= result.1.stake.banked
      and result.0.stake.lost == result.1.stake.lost
  }

  // The child notices and remembers the same, so no promise is spent or broken.
  claim mind.differ_only_in_feelings(result.0.mind, result.1.mind)

  // To a child who's in on it, even as of this stretch, it's no different at all.
  claim if result.0.mind.stage == :in_on_it {
    result.0.mind == result.1.mind and result.0.stake == result.1.stake
  }

  var called = copy pupil, told = copy pupil
  _ = called.ride(stretch, wind, grip, :call)
  _ = told.ride(stretch, wind, grip, :yes)
  (called, told)
}

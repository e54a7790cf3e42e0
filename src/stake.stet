// The yards that one child has ridden alone, and what became of them.
import ./park { Yards }

pub type Stake {
  pub readonly alone: Size = 0,
  pub readonly pile: Size = 0,
  pub readonly banked: Size = 0,
  pub readonly lost: Size = 0,
}
  // No yard goes missing, and none is counted twice.
  claim @alone == @pile + @banked + @lost

pub fn Stake.new() -> Stake { Stake {} }

pub fn Stake.add(edit self, yards: Yards) {
  @alone += yards
  @pile += yards
}

pub fn Stake.bank(edit self) {
  @banked += @pile
  @pile = 0
}

pub fn Stake.forfeit(edit self) {
  @lost += @pile
  @pile = 0
}

test "banked yards outlast a lost pile" {
  var stake = Stake.new()
  stake.add(20)
  stake.add(15)
  stake.bank()
  stake.add(30)
  stake.forfeit()
  stake.add(10)
  expect stake == Stake { alone: 75, pile: 10, banked: 35, lost: 30 }
}

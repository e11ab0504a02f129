// Which of a couple something belongs to.
import json { Json }
import sql { Row }

// A client's place in the joint file. They keep it in their own file.
pub type Side = first | second
pub Side is Json
pub Side is Row

pub type Owners = nobody | first | second | both
pub Owners is Json
pub Owners is Row

pub table includes(owners: Owners, side: Side) -> Bool {
  :both   | _       => true
  :first  | :first  => true
  :second | :second => true
  _       | _       => false
}

claim every owners: Owners {
  includes(owners, :first) == (owners is :first | :both)
    and includes(owners, :second) == (owners is :second | :both)
}

pub type Percent = Decimal(2) where 0 <= it <= 100

// Who owns a property. `others` is the part that belongs to neither client.
pub data Shares { first: Percent = 0, second: Percent = 0, others: Percent = 0 }
pub Shares is Json

pub Shares is Row {
  first as "first_share"
  second as "second_share"
  others as "others_share"
}

pub fn Shares.of(self, side: Side) -> Percent {
  claim result == if side == :first { @first } else { @second }

  match side {
    :first => @first
    :second => @second
  }
}

// Gives each client the other's share.
pub fn Shares.swapped(self) -> Shares {
  claim result.first == @second and result.second == @first and result.others == @others

  // One client's property becomes the other's alone, and still totals 100.
  claim (@owners() == some(:first)) == (result.owners() == some(:second))
  claim (@owners() == some(:second)) == (result.owners() == some(:first))

  Shares { first: @second, second: @first, others: @others }
}

// Returns the clients who have a share, or none if these can't be the shares of a client's
// property.
pub fn Shares.owners(self) -> Owners? {
  claim (result is not none) == (@first + @second + @others == 100 and @others < 100)
  claim if result is some(owners) {
    (owners is :first | :both) == (@first > 0) and (owners is :second | :both) == (@second > 0)
  }

  if @first + @second + @others != 100 { return none }
  match (@first > 0, @second > 0) {
    (true, true) => :both
    (true, false) => :first
    (false, true) => :second
    (false, false) => none
  }
}

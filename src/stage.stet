// How far along a file is, which decides what may be added to it.
import error
import ./ownership { Owners, Side, includes }
import ./sorting

// A joint file is `separated` once each of its clients has a file of their `own`.
pub type Stage = joint | separated | own(Side)

pub fn Stage.check_in_use(self) {
  claim fails == (self == :separated)

  if self == :separated {
    fail error.conflict("this file is separated, so use a client's own file", code: "separated")
  }
}

// Returns the owners to store for a new item. All that's added to a client's own file is theirs.
pub fn Stage.owners_of_new_item(self, named: Owners) -> Owners {
  claim if self == :joint { succeeds and result == named }
  claim if self == :separated { fails }
  claim if self == :own(:first) {
    if named is :nobody | :first { succeeds and result == :first } else { fails }
  }

  claim if self == :own(:second) {
    if named is :nobody | :second { succeeds and result == :second } else { fails }
  }

  @check_in_use()
  :own(side) = self else return named
  alone: Owners = if side == :first { :first } else { :second }
  if named != :nobody and named != alone {
    fail error.bad_request("nothing in a client's own file can belong to the other client")
  }

  alone
}

// Whether such a request belongs on this file's list of what's owed, while it has no answer.
pub fn Stage.owes(self, owners: Owners, is_disputed: Bool) -> Bool {
  claim if self == :own(:first) { result == (owners is :first | :both and not is_disputed) }
  claim if self == :own(:second) { result == (owners is :second | :both and not is_disputed) }

  match self {
    :joint => true
    :separated => false
    :own(side) => includes(sorting.place(:request, owners, is_disputed).holders, side)
  }
}

// A client keeps a request that they've closed even if it's then disputed or given to the other
// client, so having it in their file doesn't mean that they can be asked for it again.
pub fn Stage.check_may_reopen(self, owners: Owners, is_disputed: Bool) {
  claim succeeds == match self {
    :joint => true
    :separated => false
    :own(:first) => owners is :first | :both and not is_disputed
    :own(:second) => owners is :second | :both and not is_disputed
  }

  @check_in_use()
  if not @owes(owners, is_disputed) {
    fail error.conflict("first decide that this client owes that request", code: "not_owed")
  }
}

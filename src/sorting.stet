// Where each item of a joint file goes when the couple separates.
import json { Json }
import sql { Row }
import uuid { Uuid }
import ./ownership { Owners, Shares, includes }

pub type Kind = income | property | dependent | document | joint_return | request
pub Kind is Json
pub Kind is Row

// Why the preparer has to decide about an item.
pub type Question = disputed | no_named_owner | claimed_by_both
pub Question is Json
pub Question is Row

// What decides where an item goes.
pub data Facts { id: Uuid, kind: Kind, owners: Owners, is_disputed: Bool }
pub Facts is Row

// `holders` are the clients whose own files get the item.
pub data Placement { holders: Owners, question: Question? }

pub table question_about(kind: Kind, owners: Owners, is_disputed: Bool) -> Question? {
  :joint_return | _       | _    => none
  _             | _       | true => :disputed
  _             | :nobody | _    => :no_named_owner
  :dependent    | :both   | _    => :claimed_by_both
  _             | _       | _    => none
}

// While the preparer decides, a document has to stay within reach and a property's shares have to
// add up, so those stay with their named owners. Anything else waits in neither file.
table holders_of(kind: Kind, owners: Owners, has_question: Bool) -> Owners {
  :joint_return                     | _       | _    => :both
  :document                         | :nobody | _    => :both
  :income or :dependent or :request | _       | true => :nobody
  _                                 | _       | _    => owners
}

pub fn place(kind: Kind, owners: Owners, is_disputed: Bool) -> Placement {
  spec to_first = includes(result.holders, :first)
  spec to_second = includes(result.holders, :second)

  // The preparer is asked about exactly what's in doubt, and the rest goes to its named owners.
  claim (result.question is not none)
    == (kind != :joint_return
      and (is_disputed or owners == :nobody or (kind == :dependent and owners == :both)))
  claim if kind != :joint_return and result.question is none { result.holders == owners }
  claim if kind == :joint_return { to_first and to_second }

  // No document is lost, and nothing else is dropped without the preparer being asked.
  claim if kind == :document { to_first or to_second }
  claim to_first or to_second or result.question is not none

  // Nobody gets what's named as the other's alone, even if they dispute it.
  claim if kind != :joint_return and owners == :first { not to_second }
  claim if kind != :joint_return and owners == :second { not to_first }

  // A dispute takes no document from a named owner, and leaves an income source with neither.
  claim if kind == :document {
    result.holders == if owners == :nobody { :both } else { owners }
  }

  claim if kind == :income and result.question is not none { not to_first and not to_second }

  // A dependent is never with both clients, and a disputed one is with neither.
  claim if kind == :dependent { not (to_first and to_second) }
  claim if kind == :dependent and (is_disputed or owners is :both | :nobody) {
    not to_first and not to_second
  }

  question = question_about(kind, owners, is_disputed)
  Placement { holders: holders_of(kind, owners, question is not none), question }
}

pub fn Facts.placement(self) -> Placement { place(@kind, @owners, @is_disputed) }

// The shares in the two new files, with the part that others own, are the whole property.
pub proof fn property_stays_whole(shares: Shares, owners: Owners, is_disputed: Bool) {
  require shares.owners() == some(owners)

  spec holders = place(:property, owners, is_disputed).holders
  spec in_first = if includes(holders, :first) { shares.of(:first).units } else { 0 }
  spec in_second = if includes(holders, :second) { shares.of(:second).units } else { 0 }
  claim in_first + in_second + shares.others.units == 100_00
}

fn settled(holders: Owners) -> Placement { Placement { holders, question: none } }
fn waiting(holders: Owners, question: Question) -> Placement { Placement { holders, question } }

test place {
  :income, :first, false      => settled(:first)
  :income, :both, false       => settled(:both)
  :income, :first, true       => waiting(:nobody, :disputed)
  :property, :second, true    => waiting(:second, :disputed)
  :dependent, :second, false  => settled(:second)
  :dependent, :second, true   => waiting(:nobody, :disputed)
  :dependent, :both, false    => waiting(:nobody, :claimed_by_both)
  :document, :first, true     => waiting(:first, :disputed)
  :document, :nobody, false   => waiting(:both, :no_named_owner)
  :joint_return, :first, true => settled(:both)
  :request, :both, false      => settled(:both)
  :request, :nobody, false    => waiting(:nobody, :no_named_owner)
}

test "shares have to total one hundred percent, and include a client" {
  expect Shares { first: 60, second: 40 }.owners() == :both
  expect Shares { first: 33.33, second: 33.33, others: 33.34 }.owners() == :both
  expect Shares { first: 0.01, others: 99.99 }.owners() == :first
  expect Shares { second: 100 }.owners() == :second
  expect Shares { first: 50, second: 49.99 }.owners() is none
  expect Shares { first: 50, second: 50, others: 0.01 }.owners() is none
  expect Shares { others: 100 }.owners() is none
  expect Shares {}.owners() is none
}

// The arguments are the steps that are left, the groups that are waiting, and each one's reserve.
test second_allowance {
  100, 4, 10 => 25
  100, 4, 30 => 10
  100, 4, 40 => 0
  100, 1, 40 => 100
}

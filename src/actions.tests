test "an action gives back the operation that it was made from" (operation: Operation) {
  expect Action(operation).operation() == operation
}

test "actions are shown as a map file has them, up to the largest operands" {
  expect "{drop}" == "drop"
  expect "{Action(:pop)}" == "pop"
  expect "{Action(:swap(0))}" == "swap 0"
  expect "{Action(:swap(1_048_575))}" == "swap 1048575"
  expect "{Action(:forward(0))}" == "forward 0"
  expect "{Action(:forward(1_073_741_823))}" == "forward 1073741823"
}

import ./actions { Operation }

test "every action comes back from its code" (operation: Operation) {
  action = Action(operation)
  expect decode(code_of(action), action) == action
}

test "ports are coded up to the last one that fits" {
  expect code_of(Action(:forward(252))) == 255
  expect code_of(Action(:forward(253))) == long
}

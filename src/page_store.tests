test "pages whose digests are equal are still told apart" {
  // Two places trade what they add to the digest.
  first = [Action(:forward(0)); page_size]
  traded =
    Action.from_bits(first[0].bits ^ place_keys[0] ^ place_keys[4]) else panic("it's a forward")
  var second = copy first
  (second[0], second[4]) = (traded, traded)
  expect first != second and digest_of(first) == digest_of(second)

  var store = PageStore.with_room(2)
  for _ in 0..2 {
    expect store.add(first) == 0
    expect store.add(second) == 1
  }

  expect store.actions == first.list() + second.list()
}

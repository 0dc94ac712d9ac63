const caller = ProgramId(7)

fn judge(kind: CallKind, counted: Int?, returned: Int?, was_alone: Bool = true) -> Owner {
  owner_of_jump(caller, Evidence { kind, before: 10, after: 30, counted, returned, was_alone })
}

test "a read is confirmed by the counter alone" {
  kind = each(CallKind.read, CallKind.send)
  expect judge(kind, counted: 20, returned: 20) == :reader(caller)
  expect judge(kind, counted: 19, returned: 20) == :uncertain(:unconfirmed)
  expect judge(kind, counted: 21, returned: 20) == :uncertain(:unconfirmed)
  expect judge(kind, counted: none, returned: 20) == :uncertain(:unconfirmed)
}

test "a splice and a seek are confirmed by their results" {
  expect judge(:splice, counted: 0, returned: 20) == :reader(caller)
  expect judge(:splice, counted: 0, returned: 5) == :uncertain(:unconfirmed)
  expect judge(:seek, counted: 0, returned: 30) == :reader(caller)
  expect judge(:seek, counted: 0, returned: 10) == :uncertain(:unconfirmed)
  expect judge(:seek, counted: 0, returned: none) == :uncertain(:unconfirmed)
}

test "a skip is only charged as far as it asked to go" {
  expect judge(:skip(each(20, 21, Int.max_value())), counted: 0, returned: 30) == :reader(caller)
  expect judge(:skip(each(19, 1, -20, Int.min_value())), counted: 0, returned: 30)
    == :uncertain(:unconfirmed)
}

test "a call that overlapped another is never trusted" (kind: CallKind) {
  expect judge(kind, counted: 20, returned: each(20, 30), was_alone: false) == :uncertain(:overlap)
}

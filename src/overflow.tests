import ./fake_linux { FakeLinux }

with Linux = FakeLinux.new()

test "text that can't be stolen is only counted" {
  var overflow = Overflow.new()
  overflow.add("a\nb\nc", may_be_stolen: false, folder: "/copy")
  expect Linux.make_scratch never called
  expect overflow.into_text() == "\n\n???".bytes
}

type Room = Size where it <= 12

test "all that may be stolen comes back, however little room the disk has" (
  parts: List<(List<u8>, Bool)>,
  room: Room,
) {
  Linux.room = room
  var overflow = Overflow.new(), whole = List<u8>(), needed = List<Int>()
  for (text, may_be_stolen) in parts {
    overflow.add(text, may_be_stolen, "/copy")
    if may_be_stolen {
      needed.append(List.filled_by(text.size, i => whole.size + i))
    }

    whole.extend(text)
  }

  found = overflow.into_text()
  expect found.size == whole.size and Linux.borrowed == 0
  for at in needed {
    expect found[at] == whole[at]
    expect found[..at].count(byte => byte == '\n') == whole[..at].count(byte => byte == '\n')
  }
}

import ./family { Inlet }
import ./ledger { Doubt }
import ./meter { FollowedPipe }
import ./opening { Opening }

// The script runs each command in turn. Each read takes its reader to a position, and reader 0 is
// the script, with -1 for a jump that wasn't seen.
fn described(
  contents: [u8],
  commands: [Str],
  reads: [(Int, Size)],
  pipe: FollowedPipe? = none,
) -> Text {
  var family = Family.new(), opening = Opening.new()
  script = family.add_exec(none, "monthly.sh", "sh monthly.sh")
  for command in commands {
    opening.note_holder(family.add_exec(script, command.cut(' ').0, command))
  }

  for (reader, position) in reads {
    if reader < 0 {
      opening.move_to(position, :uncertain(:unseen))
    } else {
      opening.note_read(ProgramId(reader), 0)
      opening.move_to(position, :reader(ProgramId(reader)))
    }
  }

  describe(Account(opening, contents, pipe), family).join("\n")
}

test "a theft, a doubt and a bystander" {
  reads: List<(Int, Size)> = [(0, 4), (2, 10), (0, 14), (-1, 19)]
  expect described("one\ntwo\nthree\nfour\nfive\n", ["sleep 1", "ssh office"], reads) == """
    Likely thief: ssh
      It took 6 bytes from the loop in monthly.sh.
      Command: ssh office
      Started by: monthly.sh
      Fix: add </dev/null to the command in the loop, or </dev/tty if it asks you something.
    Lines probably lost (2 of 5):
      2  two
      3  three  (part of it)
    Lines in doubt (1 of 5):
      4  four
    Where the list's 24 bytes went:
       8  monthly.sh
       6  ssh
       5  uncertain: the position moved while nobody was seen reading
       5  never reached
      Held the list, but weren't seen to take any: sleep
    """
}

test "a pipe is called after the program that fed it" {
  reads: List<(Int, Size)> = [(0, 4), (2, 8), (0, 14), (-1, 19)]
  pipe = FollowedPipe { id: PipeId { inode: 7 }, feeder: ProgramId(3) }
  text = described("one\ntwo\nthree\nfour\n", ["sleep 1", "ssh office", "grep ."], reads, pipe)
  expect text.cut_text("something.\n").1 == """
    Lines probably lost (1 of 4 in the pipe from grep):
      2  two
    Lines in doubt (1 of 4 in the pipe from grep):
      4  four
    Where the 19 bytes in the pipe from grep went:
      10  monthly.sh
       4  ssh
       5  uncertain: the position moved while nobody was seen reading
      Held the pipe, but weren't seen to take any: sleep, grep
    """
}

test "the advice is about a descriptor for what was stolen, and not for another pipe or the list" {
  var family = Family.new()
  victim = family.add_exec(none, "monthly.sh", "sh monthly.sh")
  thief = family.add_exec(victim, "ssh", "ssh office")
  inlets = [
    Inlet { pipe: PipeId { inode: 7 }, descriptor: 3 },
    Inlet { pipe: none, descriptor: 4 },
    Inlet { pipe: PipeId { inode: 8 }, descriptor: 5 },
  ]

  family.note_inherited(thief, inlets)
  span = ledger.Span { start: 0, end: 1, owner: :reader(thief), step: 0 }
  for inlet in inlets {
    text = advice(Theft { span, thief, victim, descriptor: 9 }, family, inlet.pipe)
    expect text.contains("descriptor {inlet.descriptor},")
  }
}

test "a thief that ran many times is named once, and each thief is named" {
  reads: List<(Int, Size)> = [(1, 1), (2, 2), (3, 3), (4, 4), (5, 5), (0, 5)]
  text = described("aaaaa", ["ask 1", "ask 2", "ask 3", "ask 4", "cat"], reads)
  expect text.count("Likely thief: ask") == 1 and text.count("Likely thief: cat") == 1
  expect text.contains("Command: ask 3\n  … and 1 more")
}

test "a command that read on after the loop's last read is pointed out, but not blamed" {
  text = described("a\nb\n", ["sort"], [(0, 2), (1, 4)])
  expect text.contains("maybe on purpose: sort") and not text.contains("thief")
  expect not described("a\nb\n", ["sort"], [(1, 4)]).contains("on purpose")
}

test "a reader whose bytes are uncertain isn't listed as only holding the list" {
  // The bytes are its own until the script moves back over them, or were never confirmed.
  reads: List<(Int, Size)> = each([(0, 2), (1, 4), (0, 0)], [(0, 2), (1, 2), (-1, 4)])
  text = described("a\nb\n", ["confirm.sh", "sleep"], reads)
  expect text.ends_with("weren't seen to take any: sleep")
}

test "a command that found nothing left only held the list" {
  expect described("a\n", ["cat"], [(0, 2), (1, 2), (0, 2)]).ends_with("to take any: cat")
}

test "a line or a name can't control the terminal" {
  text = described(concat([[0x1b, 0xff], "[2J\tx\n"]), ["c\rat"], [(1, 8), (0, 8)])
  expect text.contains("Likely thief: c�at") and text.contains("1  ��[2J x\n")
}

test "a line is shown without the CR that ends it" {
  text = described("a\r\nb\r\r\nc\r", ["cat"], [(1, 9), (0, 9)])
  expect text.contains("  1  a\n  2  b�\n  3  c\n")
}

type Reader = Int where -1 <= it <= 3
type Length = Int where 0 <= it <= 3

// The script has one name with two of its commands, so a name can have bytes of both kinds.
test "a row has one name's stolen bytes, or its others, and never both" (
  turns: List<(Reader, Length)>,
) {
  names: List<Text> = ["monthly.sh", "monthly.sh", "monthly.sh", "cat"]
  var reads = List<(Int, Size)>(), bytes = List<(Text, Bool)>()
  for index, (reader, length) in turns {
    // A reader's unbroken stretch is judged by its first byte.
    var first = index
    for earlier in reverse 0..index {
      if turns[earlier].1 == 0 { continue }
      if turns[earlier].0 != reader { break }
      first = earlier
    }

    is_stolen = reader > 0 and turns[first..].any(turn => turn.0 == 0)
    name = if reader < 0 { "uncertain: {Doubt.unseen.explanation}" } else { names[reader] }
    bytes.grow_by(length, (name, is_stolen))
    reads.push((reader, bytes.size))
  }

  var expected = List<(Int, Text)>()
  for (name, is_stolen) in Set.of(bytes) {
    mark = if is_stolen and bytes.has((name, false)) { " (stolen)" } else { "" }
    expected.push((bytes.count(byte => byte == (name, is_stolen)), name + mark))
  }

  size = bytes.size + 1
  rows = byte_rows(described("x".repeat(size), ["monthly.sh 1", "monthly.sh 2", "cat"], reads))
  expect rows == expected + [(1, "never reached")]
  expect rows.sum(row => row.0) == size
}

// The size and the label of each row under "Where the list's bytes went".
fn byte_rows(text: Str) -> List<(Int, Text)> {
  table_text = text.cut_text(" went:\n").1 else panic("every report has the table")
  table_text.lines().filter_map(row => {
    (size, label) = row.trim().cut_text("  ")
    (try size.to_int(), copy try label)
  })
}

type Member = Int where 0 <= it <= 4

// The script runs send.sh and head. send.sh runs cat, and a subshell. Everyone holds the list.
const parents: List<Int?> = [none, 0, 0, 1, 1]
const members: List<Text> = ["monthly.sh", "send.sh", "head", "cat", "a subshell of send.sh"]

fn is_below(member: Int, other: Int) -> Bool {
  parents[member] is some(parent) and (parent == other or is_below(parent, other))
}

// The subshell reads for send.sh, so cat can take its lines too.
fn takes_from(member: Int, other: Int) -> Bool {
  is_below(member, other) or (member, other) == (3, 4)
}

test "the printed thieves, lost lines and holders agree with a byte-by-byte model" (
  turns: List<(Member, Length)>,
) {
  var family = Family.new(), opening = Opening.new()
  for member, parent in parents {
    opening.note_holder(match parent {
      some(above) if members[member].starts_with("a subshell") => family.add_fork(ProgramId(above))
      else => family.add_exec(parent.map(above => ProgramId(above)), members[member], "job")
    })
  }

  var takers = List<Int>(), stolen = List<Bool>()
  for index, (reader, length) in turns {
    // A reader's unbroken stretch is judged by its first byte.
    is_stolen = if takers.last() == reader {
      stolen[stolen.size - 1]
    } else {
      turns[index..].any(turn => takes_from(reader, turn.0))
    }

    takers.grow_by(length, reader)
    stolen.grow_by(length, is_stolen)
    opening.note_read(ProgramId(reader), 0)
    opening.move_to(takers.size, :reader(ProgramId(reader)))
  }

  // Every line has two bytes.
  var thieves = Map<Text, Int>(), lost = Set<Int>()
  for byte, taker in takers {
    if stolen[byte] {
      thieves.increment(members[taker])
      lost.add(byte / 2 + 1)
    }
  }

  paragraphs = describe(Account(opening, "x\n".repeat(takers.size / 2 + 1).bytes), family)
  named = paragraphs.filter_map(text => copy try text.strip_prefix("Likely thief: "))
  expect named.map(text => copy text.cut_text(" byte").0)
    == thieves.map((name, size) => "{name}\n  It took {size.with_commas()}")

  listed = paragraphs.filter(text => text.starts_with("Lines probably lost"))
  expect listed.flat_map(text => text.lines()[1..].map(row => copy row.trim()))
    == lost.map(number => {
      is_whole = stolen[2 * number - 2] and stolen.get(2 * number - 1) == true
      "{number}  x{if is_whole { "" } else { "  (part of it)" }}"
    })

  var holders = List<Text>()
  for member, name in members {
    if not takers.has(member) { holders.push(name) }
  }

  expect (paragraphs.join("\n").cut_text("to take any: ").1 else "") == holders.join(", ")
}

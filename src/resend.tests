import ./ledger { Owner, ProgramId }
import ./opening { Opening }
import ./summary
import ./tracer { Trace }

type Fate = handled | stolen | doubted

fn script_and_cat() -> Family {
  var family = Family.new()
  _ = family.add_exec(family.add_exec(none, "sh", "sh"), "cat", "cat")
  family
}

// The pieces make up the list, and the script comes back for more after the last.
fn account_of(pieces: [(Text, Fate)]) -> Account {
  var opening = Opening.new(), contents = List<u8>()
  for (text, fate) in pieces {
    mover: Owner = match fate {
      :handled => :reader(ProgramId(0))
      :stolen => :reader(ProgramId(1))
      :doubted => :uncertain(:unseen)
    }

    if mover is :reader(reader) { opening.note_read(reader, 0) }
    contents.extend(text)
    opening.move_to(contents.size, mover)
  }

  opening.note_read(ProgramId(0), 0)
  Account(opening, contents)
}

fn lost_from(loops: [List<(Text, Fate)>]) -> List<Text> {
  lost_lines(loops.map(pieces => account_of(pieces)), script_and_cat()).map(t => t.utf8_lossy())
}

test "a line is whole and unchanged, however little of it was taken" {
  expect lost_from([[("a\n é", :handled), ("\t", :stolen), ("b \r\nc\n", :handled)]])
    == [" é\tb \r"]
}

test "a line that's only in doubt is left out" {
  expect lost_from([[("a\nb", :doubted), ("\n", :stolen), ("c\n", :doubted)]]) == ["b"]
}

test "a line stands where it first came, with or without its newline" {
  expect lost_from([[("b\n\nb\na", :stolen)], [("c\na\n\nb\r\n", :stolen)]])
    == ["b", "", "a", "c", "b\r"]
}

type Symbol = Int where 0 <= it <= 2

test "agrees with a byte-by-byte model, and with the report" (loops: List<List<(Symbol, Fate)>>) {
  symbols: List<Text> = ["\n", "a", "b"]
  var expected = List<Text>()
  for cells in loops {
    var line = "", is_lost = false
    for at, (symbol, fate) in cells {
      if symbol != 0 { line.add(symbols[symbol]) }
      if fate is :stolen { is_lost = true }
      if symbol == 0 or at == cells.size - 1 {
        if is_lost { expected.push_unique(line) }
        line = ""
        is_lost = false
      }
    }
  }

  pieces = loops.map(cells => cells.map(((symbol, fate)) => (copy symbols[symbol], fate)))
  expect lost_from(pieces) == expected

  report = summary.write(Trace {
    family: script_and_cat(),
    accounts: pieces.map(cells => account_of(cells)),
    has_seen_real_list: false,
    ending: :exited(0),
    was_stopped: false,
  })

  var reported = List<Text>()
  for paragraph in report.split_text("\n\n") {
    if not paragraph.starts_with("Lines probably lost") { continue }
    for row in paragraph.lines()[1..] {
      text = row.trim_start().cut_text("  ").1 else panic("a row has a number and a line")
      reported.push_unique(text.trim_suffix("  (part of it)"))
    }
  }

  expect reported == expected
}

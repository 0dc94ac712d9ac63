const shell = Owner.reader(ProgramId(0))
const child = Owner.reader(ProgramId(1))

fn after(moves: [(Size, Owner)]) -> List<(Size, Size, Owner)> {
  var ledger = Ledger.new()
  for step, (to, mover) in moves { ledger.move_to(to, mover, step) }
  ledger.spans.map(span => (span.start, span.end, span.owner))
}

test "a reader's consecutive reads make one span" {
  expect after([(1, shell), (2, shell), (9, child), (9, shell)]) == [(0, 2, shell), (2, 9, child)]
}

test "a reader gives back the rest of a block" {
  expect after([(90, shell), (10, shell), (90, child), (20, child)])
    == [(0, 10, shell), (10, 20, child)]
  expect after([(10, shell), (90, child), (10, child)]) == [(0, 10, shell)]
}

test "moving back over another reader's bytes makes them uncertain, whoever reads them next" {
  expect after([(10, shell), (20, child), (4, child), (15, child)])
    == [(0, 4, shell), (4, 10, :uncertain(:rewound)), (10, 15, child)]
}

type Offset = Size where it <= 12
type Mover = first | second | unknown

fn Mover.owner(self) -> Owner {
  match self {
    :first => shell
    :second => child
    :unknown => :uncertain(:unseen)
  }
}

test "agrees with a plain list that has an owner for each byte" (moves: List<(Offset, Mover)>) {
  var ledger = Ledger.new(), owners = List<Owner>(), position = 0
  for step, (to, mover) in moves {
    ledger.move_to(to, mover.owner(), step)
    if to < position {
      while owners.size > to and mover != :unknown and owners.last() == mover.owner() {
        _ = owners.pop()
      }

      for byte in to..owners.size { owners[byte] = :uncertain(:rewound) }
    }

    while owners.size < to { owners.push(mover.owner()) }
    position = to
    expect ledger.spans.flat_map(span => List.filled(span.size(), span.owner)) == owners
  }
}

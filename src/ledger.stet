// The account of one file position: who took each byte that it has passed.

// One run of one program. A fork or an exec starts a new one.
pub type ProgramId = distinct Int

// Why some bytes can't be assigned to a reader.
pub table Doubt | explanation: Str {
  unseen        | "the position moved while nobody was seen reading"
  overlap       | "two processes were reading at the same moment"
  unconfirmed   | "the jump didn't match the reader's own count"
  rewound       | "the position was moved back, so they may have been read twice"
}

pub type Owner = reader(ProgramId) | uncertain(Doubt)

// The bytes from `start` up to, but not including, `end`. `step` says when the first was passed.
pub data Span { start: Size, end: Size, owner: Owner, step: Int }

pub fn Span.size(self) -> Int { @end - @start }

pub fn Span.covers(self, byte: Int) -> Bool { @start <= byte < @end }

pub type Ledger { pub readonly spans: List<Span> = [], pub readonly position: Size = 0 }
  claim is_tiling(@spans)
  claim are_in_order(@spans)
  claim @position <= end_of(@spans)

// The spans start at 0, and follow each other with no gap and no overlap.
pub spec fn is_tiling(spans: [Span]) -> Bool {
  every i in 0..spans.size {
    spans[i].start == end_of(spans[..i]) and spans[i].start < spans[i].end
  }
}

// Each span has a byte, and ends before any later one starts. There may be gaps.
pub spec fn are_in_order(spans: [Span]) -> Bool {
  every i in 0..spans.size {
    spans[i].start < spans[i].end
      and every j in i + 1..spans.size { spans[i].end <= spans[j].start }
  }
}

pub fn end_of(spans: [Span]) -> Size { spans.last()?.end else 0 }

pub fn Ledger.new() -> Ledger { Ledger {} }

// How many bytes have been passed, and not given back.
pub fn Ledger.passed(self) -> Size { end_of(@spans) }

// Records that `mover` took the position to `to`.
//
// A reader that moves back over its own latest bytes gives them back, as bash and head do after
// they read a whole block for one line. Any other bytes that it moves back over become uncertain.
pub fn Ledger.move_to(edit self, to: Size, mover: Owner, step: Int) {
  claim @position == to

  // New bytes all go to the mover.
  claim if to > (old self).passed() {
    @spans.last() is some(last)
      and last.owner == mover
      and last.start <= (old self).passed()
      and last.end == to
  }

  // Nobody else gains a byte.
  claim every span in @spans {
    span.owner == mover or span.owner == :uncertain(:rewound) or any earlier in old @spans {
      earlier.owner == span.owner and earlier.start == span.start and span.end <= earlier.end
    }
  }

  // Nobody loses a byte, unless the position moves back over it.
  claim @passed() <= max(to, (old self).passed())
  claim every i, earlier in old @spans {
    if to >= old @position {
      is_kept(earlier, @spans.get(i), up_to: earlier.end)
    } else {
      to <= earlier.start or is_kept(earlier, @spans.get(i), up_to: min(earlier.end, to))
    }
  }

  // Bytes that it moves back over are uncertain, or else were the mover's and are given back.
  claim if to < old @position {
    every span in @spans { span.end <= to or span.owner == :uncertain(:rewound) }
  }

  claim every earlier in old @spans {
    earlier.end <= @passed() or (earlier.owner == mover and mover is :reader(_))
  }

  // A span keeps the step at which it began.
  claim every i, span in @spans { span.step == step or span.step == (old @spans).get(i)?.step }

  if to < @position {
    if @spans.last() is some(last) and last.owner == mover and mover is :reader(_) {
      cut(edit @spans, max(to, last.start))
    }

    passed = end_of(@spans)
    cut(edit @spans, to)
    extend(edit @spans, passed, :uncertain(:rewound), step)
  } else {
    extend(edit @spans, to, mover, step)
  }

  @position = to
}

// Whether `later` is the same span as `earlier`, and still reaches `up_to`.
spec fn is_kept(earlier: Span, later: Span?, up_to: Int) -> Bool {
  later is some(span) and span == Span { ..earlier, end: span.end } and span.end >= up_to
}

// Gives `owner` the bytes between the end of the spans and `end`, if there are any.
fn extend(edit spans: List<Span>, end: Size, owner: Owner, step: Int) {
  start = end_of(spans)
  if end <= start { return }

  if edit spans.last() is some(last) and last.owner == owner {
    last.end = end
  } else {
    spans.push(Span { start, end, owner, step })
  }
}

// Forgets the bytes from `end` on.
fn cut(edit spans: List<Span>, end: Size) {
  while spans.last() is some(last) and last.start >= end { _ = spans.pop() }
  if edit spans.last() is some(last) { last.end = min(last.end, end) }
}

// Every byte that was passed has exactly one owner.
pub proof fn every_byte_has_one_owner(ledger: Ledger, byte: Size) {
  claim ledger.spans.count(span => span.covers(byte)) == if byte < ledger.passed() { 1 } else { 0 }
  claim ledger.spans.sum(span => span.end - span.start) == ledger.passed()

  tiling_covers_once(ledger.spans, byte)
}

proof fn tiling_covers_once(spans: [Span], byte: Size) {
  require is_tiling(spans)
  claim spans.count(span => span.covers(byte)) == if byte < end_of(spans) { 1 } else { 0 }
  claim spans.sum(span => span.end - span.start) == end_of(spans)

  if spans.size > 0 { tiling_covers_once(spans[..spans.size - 1], byte) }
}

// What happened to one opening of the list, and so to one file position.
import ./family { Family }
import ./ledger { Ledger, Owner, ProgramId, Span }

// A program's latest try at reading or seeking.
data Use { descriptor: Int, last_read_step: Int? }

pub type Opening {
  pub readonly ledger: Ledger = Ledger.new(),
  users: Map<ProgramId, Use> = Map(),
  pub readonly holders: Set<ProgramId> = Set(),  // the commands that inherited it
  step: Int = 0,                                 // counts reads, to put them in order
}
  // Nothing is dated later than now.
  claim every span in @ledger.spans { span.step <= @step }
  claim every _, use in @users { (use.last_read_step else @step) <= @step }

  // Only a program that made a call on the list has any of its bytes.
  claim every span in @ledger.spans {
    if span.owner is :reader(reader) { @users.has(reader) }
  }

// Bytes that `thief` took from under `victim`, through its descriptor with that number.
pub data Theft { span: Span, thief: ProgramId, victim: ProgramId, descriptor: Int }

pub fn Opening.new() -> Opening { Opening {} }

pub fn Opening.note_holder(edit self, program: ProgramId) {
  // Holding the list changes nothing that a theft is worked out from.
  claim identical(self, Opening { ..old self, holders: @holders })
  claim every other: ProgramId {
    @holders.has(other) == (other == program or (old @holders).has(other))
  }

  @holders.add(program)
}

// Records that `program` is about to read, even if it will find nothing left.
pub fn Opening.note_read(edit self, program: ProgramId, descriptor: Int) {
  // It has now come back after every span so far, and nobody else's record has changed.
  claim @has_read(program) and every span in @ledger.spans { @has_read_after(program, span) }
  claim every other: ProgramId {
    other == program or @last_read(other) == (old self).last_read(other)
  }

  claim @ledger == old @ledger

  @step += 1
  @users[program] = Use { descriptor, last_read_step: @step }
}

pub fn Opening.note_seek(edit self, program: ProgramId, descriptor: Int) {
  // A seek doesn't count as coming back for more.
  claim every other: ProgramId { @last_read(other) == (old self).last_read(other) }
  claim @ledger == old @ledger
  claim @users.get(program)?.descriptor == descriptor

  @users[program] = Use { descriptor, last_read_step: @users.get(program)?.last_read_step }
}

pub fn Opening.move_to(edit self, position: Size, mover: Owner) {
  require mover is not :reader(reader) or @users.has(reader)

  // A read that came before a span began doesn't count as coming back for it.
  claim every i, span in @ledger.spans {
    span.step == (old @ledger.spans).get(i)?.step
      or every program: ProgramId { not @has_read_after(program, span) }
  }

  claim @ledger.position == position and identical(self, Opening { ..old self, ledger: @ledger })
  claim before Ledger.move_to(_, to, owner, _) { to == position and owner == mover }

  @ledger.move_to(position, mover, @step)
}

spec fn Opening.last_read(self, program: ProgramId) -> Int? { @users.get(program)?.last_read_step }

pub spec fn Opening.has_read(self, program: ProgramId) -> Bool { @last_read(program) is not none }

pub spec fn Opening.has_read_after(self, program: ProgramId, span: Span) -> Bool {
  @last_read(program) is some(step) and span.step < step
}

// What a theft is: a reader took the span, and then whatever started it came back for more.
pub spec fn Opening.is_stolen(self, span: Span, family: Family) -> Bool {
  span.owner is :reader(taker) and any victim: ProgramId {
    family.can_rob(taker, victim) and @has_read_after(victim, span)
  }
}

pub spec fn Opening.has_theft(self, family: Family) -> Bool {
  any span in @ledger.spans { @is_stolen(span, family) }
}

// What handing on is: one run took bytes, and another took some too, or else tried to read
// afterward and wasn't started by the first. A run includes its subshells.
pub spec fn Opening.is_handed_on(self, family: Family) -> Bool {
  @has_two_takers(family) or any span in @ledger.spans {
    span.owner is :reader(taker) and family.run_of(taker) is some(run) and any other: ProgramId {
      @has_read_after(other, span)
        and family.run_of(other) != run
        and not family.is_above(run, other)
    }
  }
}

pub spec fn Opening.has_two_takers(self, family: Family) -> Bool {
  any first in @ledger.spans {
    any second in @ledger.spans {
      first.owner is :reader(one)
        and second.owner is :reader(other)
        and family.run_of(one) != family.run_of(other)
    }
  }
}

// The programs that have tried to read, even if they found nothing.
pub fn Opening.readers(self) -> List<ProgramId> {
  claim every program: ProgramId { result.has(program) == @has_read(program) }

  @users.keys().filter(user => @users.get(user)?.last_read_step is not none)
}

pub fn Opening.has_doubt(self) -> Bool {
  claim result == not every span in @ledger.spans { span.owner is :reader(_) }

  @ledger.spans.any(span => span.owner is :uncertain(_))
}

// Returns the program that had this opening to itself: nobody else used it or inherited it.
pub fn Opening.sole_user(self) -> ProgramId? {
  // Such an opening gets one line in the report, which mustn't hide a theft or a doubt.
  claim if result is some(user) {
    every span in @ledger.spans { span.owner == :reader(user) }
      and every family: Family { not @has_theft(family) }
  }

  [user] = @users.keys() else return none
  if @holders.all(holder => holder == user) and not @has_doubt() { user } else { none }
}

// Whether `program` tried to read after `step`, and so would have had any bytes taken then.
fn Opening.came_back_after(self, program: ProgramId, step: Int) -> Bool {
  @users.get(program)?.last_read_step is some(latest) and latest > step
}

pub fn Opening.was_handed_on(self, family: Family) -> Bool {
  claim result == @is_handed_on(family)

  takings = @ledger.spans.filter_map(span => {
    :reader(taker) = span.owner else return none
    Taking { run: family.get(taker).run, step: span.step }
  })

  first = takings.min_by(taking => taking.step) else return false
  takings.any(taking => taking.run != first.run) or @users.keys().any(other => {
    @came_back_after(other, first.step)
      and family.get(other).run != first.run
      and not family.ancestors(other).has(first.run)
  })
}

data Taking { run: ProgramId, step: Int }

// For each run that tried to read, the part of it that did so last.
fn Opening.last_readers(self, family: Family) -> Map<ProgramId, ProgramId> {
  claim @are_last_readers(result, family)

  var found = Map<ProgramId, ProgramId>()
  for program, use in @users {
    step = use.last_read_step else continue
    run = family.get(program).run
    if found.get(run) is some(other) and @came_back_after(other, step) { continue }
    found[run] = program
  }

  found
}

spec fn Opening.are_last_readers(self, found: Map<ProgramId, ProgramId>, family: Family) -> Bool {
  (every run, reader in found { family.run_of(reader) == run }) and every program, use in @users {
    if use.last_read_step is some(step) and family.run_of(program) is some(run) {
      found.get(run) is some(reader) and @last_read(reader) is some(latest) and latest >= step
    }
  }
}

// Taking bytes is theft if whatever started the taker came back for more. If nothing did, it may be
// by design, as in `{ read header; sort; } < list`.
fn Opening.theft_of(
  self,
  span: Span,
  family: Family,
  last_readers: Map<ProgramId, ProgramId>,
) -> Theft? {
  proved require @are_last_readers(last_readers, family)
  claim (result is not none) == @is_stolen(span, family)
  claim if result is some(theft) {
    theft.span == span
      and span.owner == :reader(theft.thief)
      and family.can_rob(theft.thief, theft.victim)
      and @has_read_after(theft.victim, span)
  }

  :reader(thief) = span.owner else return none
  victims = family.ancestors(thief).filter_map(above => {
    if @came_back_after(above, span.step) { return above }
    part = try last_readers.get(above)
    if above != family.get(thief).run and @came_back_after(part, span.step) { part } else { none }
  })

  victim = try victims.last()
  use = @users.get(thief) else panic("a reader is noted before it moves the position")
  Theft { span, thief, victim, descriptor: use.descriptor }
}

// The readers that took over from a program above them, which never came back for more.
pub fn Opening.heirs(self, family: Family) -> List<ProgramId> {
  last_readers = @last_readers(family)
  @ledger.spans.filter_map(span => {
    :reader(reader) = span.owner else return none
    took_over = family.ancestors(reader).any(above => @users.get(above)?.last_read_step is not none)
    if took_over and @theft_of(span, family, last_readers) is none { reader } else { none }
  })
}

// In the order of the list.
pub fn Opening.thefts(self, family: Family) -> List<Theft> {
  // A thief is the ledger's reader of at least one byte.
  claim every theft in result {
    @ledger.spans.has(theft.span)
      and theft.span.owner == :reader(theft.thief)
      and theft.span.start < theft.span.end
  }

  // Its victim started it, or is part of a run that did, and came back for more.
  claim every theft in result {
    family.can_rob(theft.thief, theft.victim) and @has_read_after(theft.victim, theft.span)
  }

  // Every theft is found, and only once.
  claim every span in @ledger.spans {
    @is_stolen(span, family) == any theft in result { theft.span == span }
  }

  claim ledger.are_in_order(result.map(theft => theft.span))

  last_readers = @last_readers(family)
  @ledger.spans.filter_map(span => @theft_of(span, family, last_readers))
}

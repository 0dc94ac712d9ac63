import ./habits { PipeLoop }
import ./ledger { ProgramId }
import ./linux { PipeId }
import ./opening { Opening }

type Story = healthy | robbed | unexplained | handed_on

fn account_of(story: Story) -> Account {
  script = ProgramId(0)
  child = ProgramId(1)
  var opening = Opening.new()
  match story {
    :healthy | :handed_on => {}
    :robbed => {
      opening.note_read(child, 0)
      opening.move_to(2, :reader(child))
    }
    :unexplained => opening.move_to(2, :uncertain(:unseen))
  }

  opening.note_read(script, 0)
  opening.move_to(4, :reader(script))
  if story is :handed_on {
    opening.note_read(child, 0)
    opening.move_to(6, :reader(child))
  }

  Account(opening, "a\nb\nc\n".bytes)
}

fn trace_of(stories: [Story], was_stopped: Bool = false) -> Trace {
  var family = Family.new()
  _ = family.add_exec(family.add_exec(none, "sh", "sh"), "cat", "cat")
  accounts = stories.map(account_of)
  Trace { family, accounts, has_seen_real_list: false, ending: :exited(0), was_stopped }
}

test "a theft outweighs everything, and only a whole, certain run is clear" {
  expect verdict(trace_of([:healthy, :unexplained, :robbed], each(false, true))) == :thief
  expect verdict(trace_of([:healthy, :unexplained])) == :doubtful
  expect verdict(trace_of([:healthy], was_stopped: true)) == :stopped
  expect verdict(trace_of([])) == :unread
  expect verdict(trace_of([:healthy, :healthy])) == :clear
}

test "handing on outweighs only an all-clear, or having seen no loop" {
  expect verdict(trace_of([:healthy, :handed_on, :healthy])) == :handed_on
  expect verdict(trace_of([:handed_on, :robbed])) == :thief
  expect verdict(trace_of([:handed_on, :unexplained])) == :doubtful
  expect verdict(trace_of([:handed_on], was_stopped: true)) == :stopped
}

fn pipe_loop(program: Int, inode: u64, bytes: Int) -> PipeLoop {
  PipeLoop {
    program: ProgramId(program),
    pipe: PipeId { inode },
    bytes,
    first_read: Clock.monotonic(),
  }
}

test "a loop on a pipe earns an all-clear, and only an all-clear lists it" (
  stories: List<Story>,
  was_stopped: Bool,
) {
  text = write(Trace { ..trace_of(stories, was_stopped), pipe_loops: [pipe_loop(0, 7, 24)] })
  is_clear = stories.all(story => story is :healthy) and not was_stopped
  expect text.starts_with("No thief") == is_clear
  expect text.contains("lost nothing:\n  sh: 24 bytes in 1 pipe\n") == is_clear
}

test "loops with one name share a row, which counts each pipe once" {
  var trace = trace_of([])
  for _ in 0..2 { _ = trace.family.add_fork(ProgramId(0)) }
  trace.pipe_loops = [
    pipe_loop(2, 7, 5),
    pipe_loop(0, 8, 1),
    pipe_loop(3, 7, 0),
    pipe_loop(3, 9, 4),
  ]
  expect write(trace).contains("  a subshell of sh: 9 bytes in 2 pipes\n  sh: 1 byte in 1 pipe\n")
}

test "every opening is in the report" (stories: List<Story>) {
  text = write(trace_of(stories))
  expect text.count("Likely thief: cat") == stories.count(story => story is :robbed)
  expect text.count("Lines in doubt") == stories.count(story => story is :unexplained)
  healthy = stories.count(story => story is :healthy)
  expect text.contains(" in {healthy} opening") == (healthy > 0)
  expect text.count("on purpose: cat") == stories.count(story => story is :handed_on)
}

type Choice = Int where 0 <= it <= 5
type Action = fork(Choice) | exec(Choice, Bool) | step(Choice) | read(Choice) | seek(Choice)

// What the ticket's rule asks about a program. `origin` is itself, or what it's a subshell of.
data Role {
  origin: Int,
  is_given: Bool,
  is_plain: Bool,
  has_started: Bool = false,
  has_read: Bool = false,
}

test "a quiet run is clear just when a likely loop tried to read" (
  is_plain_given: Bool,
  actions: List<Action>,
) {
  var trace = trace_of([])
  var roles: List<Role> = [Role { origin: 0, is_given: true, is_plain: is_plain_given }]
  trace.family = Family.new()
  _ = trace.family.add_exec(none, "monthly.sh", "sh monthly.sh", is_plain_given)
  for action in actions {
    index = match action {
      :fork(choice) | :exec(choice, _) | :step(choice) | :read(choice) | :seek(choice) =>
        choice % roles.size
    }

    id = ProgramId(index)
    var opening = Opening.new()
    match action {
      :fork(_) => {
        _ = trace.family.add_fork(id)
        roles.push(Role { ..roles[index], has_started: false, has_read: false })
      }
      :exec(_, is_plain) => {
        _ = trace.family.add_exec(id, "job", "job", is_plain)
        roles[roles[index].origin].has_started = true
        roles.push(Role { origin: roles.size, is_given: false, is_plain })
      }
      :step(_) => {
        _ = trace.family.add_step(id, "bash job")
        roles.push(Role { ..roles[index], origin: roles.size, has_started: false, has_read: false })
      }
      :read(_) => {
        opening.note_read(id, 0)
        roles[index].has_read = true
      }
      :seek(_) => opening.note_seek(id, 0)
    }

    if action is :read(_) | :seek(_) { trace.accounts.push(Account(opening, [])) }
  }

  var expected = "Can't tell: nothing was seen reading the list."
  if roles.any(role => role.has_read) {
    expected = "Can't tell: no loop was seen reading the list."
  }

  for index, role in roles {
    if role.has_read
        and not role.is_plain
        and (role.is_given or role.origin != index or role.has_started) {
      expected = "No thief shared the list's file position."
    }
  }

  expect write(trace).lines()[0] == expected
}

type Length = Int where 0 <= it <= 2

// A read keeps that many bytes, and may take a block more and give it back.
type Turn =
  | fork(Choice)
  | exec(Choice)
  | step(Choice)
  | read(Choice, Length, Bool)
  | skip(Choice, Length)

// `program` is the ticket's word for a run with its subshells.
data Attempt { program: Int, kept: Int, is_read: Bool }

fn has_started(starters: [Int?], first: Int, other: Int) -> Bool {
  starters[other] is some(starter) and (starter == first or has_started(starters, first, starter))
}

fn is_handover(first: Attempt, later: Attempt, starters: [Int?]) -> Bool {
  if first.kept == 0 or first.program == later.program { return false }
  later.kept > 0 or (later.is_read and not has_started(starters, first.program, later.program))
}

test "a quiet run can't tell just when the list was handed on" (turns: List<Turn>) {
  // The script reads another opening too, so the run is otherwise clear.
  var trace = trace_of([:healthy]), opening = Opening.new(), attempts = List<Attempt>()
  var programs: List<Int> = [0, 1], starters: List<Int?> = [none, 0]
  for turn in turns {
    index = match turn {
      :fork(choice) | :exec(choice) | :step(choice) | :read(choice, _, _) | :skip(choice, _) =>
        choice % programs.size
    }

    id = ProgramId(index)
    program = programs[index]
    position = opening.ledger.position
    match turn {
      :fork(_) => {
        _ = trace.family.add_fork(id)
        programs.push(program)
      }
      :step(_) => {
        _ = trace.family.add_step(id, "bash job")
        programs.push(program)
      }
      :exec(_) => {
        _ = trace.family.add_exec(id, "job", "job")
        programs.push(starters.size)
        starters.push(program)
      }
      :read(_, kept, takes_block) => {
        opening.note_read(id, 0)
        if takes_block { opening.move_to(position + 9, :reader(id)) }
        opening.move_to(position + kept, :reader(id))
        attempts.push(Attempt { program, kept, is_read: true })
      }
      :skip(_, kept) => {
        opening.note_seek(id, 0)
        opening.move_to(position + kept, :reader(id))
        attempts.push(Attempt { program, kept, is_read: false })
      }
    }

    // A theft would hide the rest, so each turn is judged as if the run had ended there.
    trace.accounts.truncate(1)
    trace.accounts.push(Account(opening, "x".repeat(opening.ledger.passed()).bytes))
    var expected = "No thief shared the list's file position."
    for at, later in attempts {
      if attempts[..at].any(first => is_handover(first, later, starters)) {
        expected = "Can't tell: the list was handed from one program to another."
      }
    }

    if not opening.thefts(trace.family).is_empty() { expected = "Something ate the input." }
    expect write(trace).lines()[0] == expected
  }
}

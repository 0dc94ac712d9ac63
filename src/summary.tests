import ./ledger { ProgramId }
import ./opening { Opening }

type Story = healthy | robbed | unexplained

fn account_of(story: Story) -> Account {
  script = ProgramId(0)
  child = ProgramId(1)
  var opening = Opening.new()
  match story {
    :healthy => {}
    :robbed => {
      opening.note_read(child, 0)
      opening.move_to(2, :reader(child))
    }
    :unexplained => opening.move_to(2, :uncertain(:unseen))
  }

  opening.note_read(script, 0)
  opening.move_to(4, :reader(script))
  Account(opening, "a\nb\n".bytes)
}

fn trace_of(stories: [Story], was_stopped: Bool = false) -> Trace {
  var family = Family.new()
  _ = family.add_exec(family.add_exec(none, "sh", "sh"), "cat", "cat")
  accounts = stories.map(account_of)
  Trace { family, accounts, has_seen_real_list: false, ending: :exited(0), was_stopped }
}

test "a theft outweighs everything, and only a whole, certain run is clear" {
  expect verdict(trace_of([:healthy, :unexplained, :robbed], each(false, true))) == :thief
  expect verdict(trace_of([:healthy, :unexplained])) == :doubtful
  expect verdict(trace_of([:healthy], was_stopped: true)) == :stopped
  expect verdict(trace_of([])) == :unread
  expect verdict(trace_of([:healthy, :healthy])) == :clear
}

test "every opening is in the report" (stories: List<Story>) {
  text = write(trace_of(stories))
  expect text.count("Likely thief: cat") == stories.count(story => story is :robbed)
  expect text.count("Lines in doubt") == stories.count(story => story is :unexplained)
  healthy = stories.count(story => story is :healthy)
  expect text.contains(" in {healthy} opening") == (healthy > 0)
}

type Choice = Int where 0 <= it <= 5
type Action = fork(Choice) | exec(Choice, Bool) | step(Choice) | read(Choice) | seek(Choice)

// What the ticket's rule asks about a program. `origin` is itself, or what it's a subshell of.
data Role {
  origin: Int,
  is_given: Bool,
  is_plain: Bool,
  has_started: Bool = false,
  has_read: Bool = false,
}

test "a quiet run is clear just when a likely loop tried to read" (
  is_plain_given: Bool,
  actions: List<Action>,
) {
  var trace = trace_of([])
  var roles: List<Role> = [Role { origin: 0, is_given: true, is_plain: is_plain_given }]
  trace.family = Family.new()
  _ = trace.family.add_exec(none, "monthly.sh", "sh monthly.sh", is_plain_given)
  for action in actions {
    index = match action {
      :fork(choice) | :exec(choice, _) | :step(choice) | :read(choice) | :seek(choice) =>
        choice % roles.size
    }

    id = ProgramId(index)
    var opening = Opening.new()
    match action {
      :fork(_) => {
        _ = trace.family.add_fork(id)
        roles.push(Role { ..roles[index], has_started: false, has_read: false })
      }
      :exec(_, is_plain) => {
        _ = trace.family.add_exec(id, "job", "job", is_plain)
        roles[roles[index].origin].has_started = true
        roles.push(Role { origin: roles.size, is_given: false, is_plain })
      }
      :step(_) => {
        _ = trace.family.add_step(id, "bash job")
        roles.push(Role { ..roles[index], origin: roles.size, has_started: false, has_read: false })
      }
      :read(_) => {
        opening.note_read(id, 0)
        roles[index].has_read = true
      }
      :seek(_) => opening.note_seek(id, 0)
    }

    if action is :read(_) | :seek(_) { trace.accounts.push(Account(opening, [])) }
  }

  var expected = "Can't tell: nothing was seen reading the list."
  if roles.any(role => role.has_read) {
    expected = "Can't tell: no loop was seen reading the list."
  }

  for index, role in roles {
    if role.has_read
        and not role.is_plain
        and (role.is_given or role.origin != index or role.has_started) {
      expected = "No thief shared the list's file position."
    }
  }

  expect write(trace).lines()[0] == expected
}

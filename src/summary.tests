import ./family { Family }
import ./ledger { ProgramId }
import ./meter { Account }
import ./opening { Opening }

type Story = healthy | robbed | unexplained

fn account_of(story: Story) -> Account {
  script = ProgramId(0)
  child = ProgramId(1)
  var opening = Opening.new()
  match story {
    :healthy => {}
    :robbed => {
      opening.note_read(child, 0)
      opening.move_to(2, :reader(child))
    }
    :unexplained => opening.move_to(2, :uncertain(:unseen))
  }

  opening.note_read(script, 0)
  opening.move_to(4, :reader(script))
  Account { opening, contents: "a\nb\n".bytes }
}

fn trace_of(stories: [Story], was_stopped: Bool = false) -> Trace {
  var family = Family.new()
  _ = family.add_exec(family.add_exec(none, "sh", "sh"), "cat", "cat")
  accounts = stories.map(account_of)
  Trace { family, accounts, has_seen_real_list: false, ending: :exited(0), was_stopped }
}

test "a theft outweighs everything, and only a whole, certain run is clear" {
  expect verdict(trace_of([:healthy, :unexplained, :robbed], each(false, true))) == :thief
  expect verdict(trace_of([:healthy, :unexplained])) == :doubtful
  expect verdict(trace_of([:healthy], was_stopped: true)) == :stopped
  expect verdict(trace_of([])) == :unread
  expect verdict(trace_of([:healthy, :healthy])) == :clear
}

test "every opening is in the report" (stories: List<Story>) {
  text = write(trace_of(stories))
  expect text.count("Likely thief: cat") == stories.count(story => story is :robbed)
  expect text.count("Lines in doubt") == stories.count(story => story is :unexplained)
  healthy = stories.count(story => story is :healthy)
  expect text.contains(" in {healthy} opening") == (healthy > 0)
}

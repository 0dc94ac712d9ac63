// Gives the verdict on a whole run, and puts its report together.
import ./family { Family }
import ./meter { Account }
import ./report { paragraph }
import ./tracer { Trace }

pub table Verdict | exit_code: u8 | headline: Str {
  clear           | 0             | "No thief shared the list's file position."
  thief           | 1             | "Something ate the input."
  stopped         | 3             | "Can't tell: the script was stopped before any theft was certain."
  unread          | 3             | "Can't tell: nothing was seen reading the list."
  no_loop         | 3             | "Can't tell: no loop was seen reading the list."
  handed_on       | 3             | "Can't tell: the list was handed from one program to another."
  doubtful        | 3             | "Can't tell: some bytes couldn't be assigned to a reader."
}

pub fn verdict(trace: Trace) -> Verdict {
  // Any theft, in any opening, decides the verdict.
  claim (result is :thief)
    == any account in trace.accounts { account.opening.has_theft(trace.family) }

  // An all-clear is never given while a byte is uncertain.
  claim if result is :clear {
    every account in trace.accounts {
      every span in account.opening.ledger.spans { span.owner is :reader(_) }
    }
  }

  // Nor when two programs took bytes from one opening, or it was handed on in any other way.
  claim if result is :clear {
    every account in trace.accounts {
      not account.opening.has_two_takers(trace.family)
        and not account.opening.is_handed_on(trace.family)
    }
  }

  // Nor is one given if no loop read a pipe, and only commands that can't be the loop read the
  // list.
  claim if result is :clear and trace.pipe_loops.is_empty() {
    any account in trace.accounts {
      account.pipe is none and any reader in account.opening.readers() {
        not trace.family.is_lone_command(reader) and not trace.family.is_plain_command(reader)
      }
    }
  }

  // A run that was cut short gets none. Otherwise a loop that kept the list to itself does.
  claim if result is :clear { not trace.was_stopped }
  claim result is :clear | :thief | :handed_on
    or trace.was_stopped
    or trace.accounts.any(account => account.opening.has_doubt())
    or (trace.pipe_loops.is_empty() and every account in trace.accounts {
      account.pipe is not none or every reader in account.opening.readers() {
        not trace.family.is_script_or_subshell(reader)
      }
    })

  // Handing on is reported just where the verdict would otherwise be :clear or :no_loop.
  claim (result is :handed_on)
    == (trace.accounts.any(account => account.opening.is_handed_on(trace.family))
      and (not trace.pipe_loops.is_empty()
        or trace.accounts.any(account => not account.opening.readers().is_empty()))
      and not trace.accounts.any(account => account.opening.has_doubt())
      and not trace.was_stopped
      and result is not :thief)

  if trace.accounts.any(account => not account.opening.thefts(trace.family).is_empty()) {
    :thief
  } else if trace.was_stopped {
    :stopped
  } else if trace.accounts.any(account => account.opening.has_doubt()) {
    :doubtful
  } else if trace.pipe_loops.is_empty()
      and trace.accounts.all(account => account.opening.readers().is_empty()) {
    :unread
  } else if trace.accounts.any(account => account.opening.was_handed_on(trace.family)) {
    :handed_on
  } else {
    loops = trace.family.likely_loops()
    has_seen_loop = not trace.pipe_loops.is_empty() or trace.accounts.any(account => {
      account.pipe is none and account.opening.readers().any(id => loops.has(id))
    })

    if has_seen_loop { :clear } else { :no_loop }
  }
}

pub fn write(trace: Trace) -> Text {
  // Each opening that has a theft or an uncertain byte is described in full.
  claim every account in trace.accounts {
    not (account.opening.has_theft(trace.family) or account.opening.has_doubt())
      or is_described(account, trace.family)
  }

  outcome = verdict(trace)
  var paragraphs: List<Text> = [outcome.headline], loners = Map<Text, Tally>()
  for account in trace.accounts {
    if account.opening.sole_user() is some(user) {
      edit tally = loners.get_or_insert(trace.family.label(user), Tally {})
      tally.openings += 1
      tally.bytes += account.opening.ledger.passed()
    } else {
      paragraphs.append(report.describe(account, trace.family))
    }
  }

  if not loners.is_empty() { paragraphs.push(describe_loners(loners)) }
  if outcome is :clear and not trace.pipe_loops.is_empty() {
    paragraphs.push(describe_pipe_loops(trace))
  }

  if outcome is :no_loop { paragraphs.push(copy_hint) }
  if outcome is :handed_on { paragraphs.push(handed_on_hint) }
  if outcome is :unread { paragraphs.push(stdin_hint) }
  if trace.has_seen_real_list { paragraphs.push(real_list_warning) }
  if trace.was_stopped {
    paragraphs.push("The run was cut short, so more lines may be at risk.")
  }

  paragraphs.push(match trace.ending {
    :exited(code) => "The script exited with {code}."
    :killed(signal) => "The script was killed by signal {signal}."
  })

  paragraphs.join("\n\n")
}

spec fn is_described(account: Account, family: Family) -> Bool {
  any report.describe(given, relatives) returned _ {
    identical(given, account) and identical(relatives, family)
  }
}

data Tally { openings: Int = 0, bytes: Int = 0 }

fn describe_loners(loners: Map<Text, Tally>) -> Text {
  rows = loners.map((label, tally) => {
    bytes = tally.bytes.with_noun("byte", "bytes")
    "{label}: {bytes} in {tally.openings.with_noun("opening", "openings")}"
  })

  paragraph("Read the list separately, sharing with nobody:", rows)
}

fn describe_pipe_loops(trace: Trace) -> Text {
  rows = trace.pipe_loops
    .group_by(found => trace.family.label(found.program))
    .map((label, loops) => {
      bytes = loops.sum(found => found.bytes).with_noun("byte", "bytes")
      pipes = Set.of(loops.map(found => found.pipe)).size.with_noun("pipe", "pipes")
      "{label}: {bytes} in {pipes}"
    })

  paragraph("Read a pipe to its end, and lost nothing:", rows)
}

const stdin_hint = "If you run the script as in `script < list`, try again with --stdin."

const handed_on_hint =
  "If one of them isn't meant to read the list, add </dev/null to it, and try again."

const copy_hint = """
  If the loop reads a file that the script makes from the list, name that file as the list.
  It has to be there first, even if it's empty.
  """

const real_list_warning = """
  Careful: the script read the real list, and not its copy. It may have reached other
  real files in the same way.
  """

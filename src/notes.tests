import ../share/proposal { Proposal }
import ./helpers/samples { after_bridge_street, march, mill_lane }

type Words = no_note | spaces | june | september

table text_of(words: Words) -> Str {
  :no_note   => ""
  :spaces    => "  "
  :june      => "Only until June"
  :september => "Until September"
}

type Step = sign | send_back | write(Words) | write_with_new_date(Words)

// Every step is at the same moment.
const at = march(1).start_of_day()

fn asked_with(note: Str) -> Move {
  Move("priya", at, :orchards, :riverside, mill_lane(note: note))
}

fn after_step(request: Move, step: Step) -> Move {
  if not request.is_open() { return request }
  was = request.proposal
  match step {
    :sign => match request.turn() else return request {
      :agree => request.agreed("tom", at, after_bridge_street())
      :confirm => request.confirmed("lena", at)
      :approve => request.approved("sam", at)
    }
    :send_back if request.turn() is none => request
    :send_back => request.sent_back("sam", at, "No")
    :write(words) => request.revised(at, Proposal { ..was, note: text_of(words) })
    :write_with_new_date(words) => {
      starts_on = march(31 - was.starts_on.day)
      request.revised(at, Proposal { ..was, starts_on, note: text_of(words) })
    }
  }
}

// As a release that didn't keep the words would have saved it.
fn as_saved_before(request: Move) -> Move {
  Move { ..request, history: request.history.map(it => Event { ..it, note_change: none }) }
}

test "the signatures that came before the last change are those that stood at it, and still do" (
  steps: List<Step>,
  is_old: Bool,
) {
  var request = asked_with(""), count = 0
  for step in steps {
    next = after_step(request, step)
    if next.signatures.is_empty() or next.proposal.note != request.proposal.note {
      count = next.signatures.size
    }

    request = if is_old { as_saved_before(next) } else { next }
    expect signatures_before_change(request) == count
  }
}

// What a reader takes the note to have been at that line, from the quotes and the note as it is.
fn read_at(request: Move, line: Int) -> Text {
  lines = quotes(request.history)
  next_change = lines[line..].first_where(it => it != Quote {}) else return request.proposal.note
  next_change.replaced else (lines[..line].last_where(it => it.note is not none)?.note else "")
}

test "the note can be read as each signer saw it, even if an earlier release began the request" (
  first: Words,
  old_steps: List<Step>,
  steps: List<Step>,
) {
  var request = asked_with(text_of(first))
  for step in old_steps { request = as_saved_before(after_step(request, step)) }

  var seen = List<(Int, Text)>()
  for step in steps {
    next = after_step(request, step)
    if next.signatures.size > request.signatures.size {
      seen.push((request.history.size, request.proposal.note))
    }

    request = next
    for (line, note) in seen { expect read_at(request, line).trim() == note.trim() }
  }
}

test "a line whose words weren't kept quotes nothing, and the next change has them" {
  var request = as_saved_before(after_step(asked_with("Dog at 4"), :write(:june)))
  for step in [Step.sign, :write_with_new_date(:june), :write(:september)] {
    request = after_step(request, step)
  }

  expect quotes(request.history) == [
    Quote { note: "Dog at 4" },
    Quote {},
    Quote {},
    Quote {},
    Quote { note: "Until September", replaced: "Only until June" },
  ]
}

test "a new date isn't said to have removed a note that had already gone" {
  request = as_saved_before(after_step(asked_with("Dog at 4"), :write(:no_note)))
  expect quotes(after_step(request, :write_with_new_date(:no_note)).history)[2] == Quote {}
}

// What a request's history says of its note, so that anyone can read it as each signer saw it.
import ./move { Event, Move }

// How many of the standing signatures came before the last change to the note. Any other way to
// change it leaves none standing. This goes by the order of the lines, since times can tie.
pub fn signatures_before_change(request: Move) -> Int {
  last = request.history.find_last_where(it => it.deed is :changed_note) else return 0
  signed_since = request.history[last..].count(it => it.deed is :signed(_))
  max(0, request.signatures.size - signed_since)
}

// What one line quotes, where "" is no note. `note` is the new one, if the line brought one.
// `replaced` is the one before, if an earlier release saved that without a line to quote it.
pub data Quote { note: Text? = none, replaced: Text? = none }

// There's one for each line.
pub fn quotes(history: [Event]) -> List<Quote> {
  var found = List<Quote>()

  // The note as the lines so far give it, which is none after a change whose words weren't kept.
  var known: Text? = ""
  for line in history {
    var quote = Quote {}
    if line.note_change is some(change) {
      (was, now) = (as_shown(change.was), as_shown(change.now))
      if was != now {
        quote = Quote { note: now, replaced: if was == known { none } else { was } }
      }
    } else if line.deed is :proposed(asked) | :changed(asked) {
      if as_shown(asked.note) != known { quote.note = as_shown(asked.note) }
    } else if line.deed is :changed_note {
      known = none
    }

    if quote.note is some(note) { known = note }
    found.push(quote)
  }

  found
}

fn as_shown(note: Str) -> Text {
  if note.is_blank() { "" } else { note }
}

// Everything that has happened to a request, newest first.
import locale
import ../../src/requests { Deed, HistoryLine }
import ./words

// `verb` is what the request asks to do to its addresses.
pub view History(lines: [HistoryLine], verb: Str) {
  <section class="panel stack">
    <h2>"History"</h2>
    <ol class="list history">
      for i, line in lines.reversed() key i {
        <li>
          <div>
            <p><b>{line.name}</b>" {sentences(line, verb)}"</p>
            <small>{locale.date_time(line.at)}</small>
          </div>
        </li>
      }
    </ol>
  </section>
}

fn sentences(line: HistoryLine, verb: Str) -> Text {
  deed = describe(line.deed, verb)
  told = match line.quote.note {
    none => deed
    some("") if line.deed is :changed_note => "removed the note."
    some(note) if line.deed is :changed_note => "changed the note to “{note}”"
    some("") => "{deed} The note was removed."
    some(note) => "{deed} Note: “{note}”"
  }

  match line.quote.replaced {
    none => told
    some("") => "{told} (Before that, there was no note.)"
    some(note) => "{told} (Before that, it read “{note}”.)"
  }
}

fn describe(deed: Deed, verb: Str) -> Text {
  match deed {
    :proposed(asked) => "asked to {verb} {asked.stretch.title()} from {words.day(asked.starts_on)}."
    :changed(asked) => "changed it to {asked.stretch.title()} from {words.day(asked.starts_on)}, which cleared any signatures."
    :changed_note => "changed the note."
    :sent_again => "sent it again."
    :signed(:agree) => "chose its place, and agreed."
    :signed(:confirm) => "confirmed that the frame has room."
    :signed(:approve) => "approved it."
    :sent_back(reason) => "sent it back: “{reason}”"
    :withdrew => "withdrew it."
    :moved_labels => "recorded that the labels were moved."
  }
}

// A request's particulars and signatures, set out like the title block of a drawing.
import locale
import ../../share/round { Round }
import ../../share/signing { Step }
import ../../share/stage { Stage }
import ../../src/requests { Sheet }
import ./layout { RoundTag }
import ./words

pub view TitleBlock(sheet: Sheet) {
  summary = sheet.summary

  <div class="title-block">
    <dl class="particulars">
      <div>
        <dt class="eyebrow">"From"</dt>
        <dd>
          if summary.giver is some(giver) {
            <SideName round={giver.round} carrier={giver.carrier}/>
          } else {
            "New houses"
          }
        </dd>
      </div>
      <div>
        <dt class="eyebrow">"To"</dt>
        <dd><SideName round={summary.receiver.round} carrier={summary.receiver.carrier}/></dd>
      </div>
      <div><dt class="eyebrow">"Starts"</dt><dd>{words.day(summary.proposal.starts_on)}</dd></div>
      <div><dt class="eyebrow">"Status"</dt><dd><StageBadge stage={summary.stage}/></dd></div>
    </dl>
    <ol class="signatures" aria-label="Signatures">
      for step in Step.all { <SignatureBox sheet={sheet} step={step}/> }
    </ol>
    <NoteBox sheet={sheet}/>
  </div>
}

view NoteBox(sheet: Sheet) {
  note = sheet.summary.proposal.note
  earlier_signers = sheet.signatures[..sheet.signed_before_note].map(it => it.name)

  if note.is_blank() and earlier_signers.is_empty() { return }

  <div class="note">
    if not note.is_blank() { <p><b>"{sheet.author}: "</b>{note}</p> }
    if not earlier_signers.is_empty() {
      <p class="alert warning">
        "The note was changed after {earlier_signers.join(" and ")} signed."
      </p>
    }
  </div>
}

view SignatureBox(sheet: Sheet, step: Step) {
  <li aria-current={if sheet.turn == step { "step" }}>
    <span class="eyebrow">"{Int(step) + 1}. {step.signer}"</span>
    if sheet.signatures.get(Int(step)) is some(signed) {
      <p class="signed">{signed.name}</p>
      <small class="muted">"Signed {locale.date_time(signed.at)}"</small>
    } else {
      <p class="unsigned">
        if sheet.turn == step { "To sign next" } else { "Not signed" }
      </p>
      <small class="muted">{step.duty}</small>
    }
  </li>
}

pub view SideName(round: Round, carrier: Text?) {
  <span><RoundTag round={round}/>" {carrier else "No carrier"}"</span>
}

pub view StageBadge(stage: Stage) { <span class="badge {stage.tone}">{stage.title}</span> }

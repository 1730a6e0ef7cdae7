// What the screens share.
import icons { Icon }
import router
import widgets/dialog
import widgets/toasts
import ../../share/round { Round }
import ../../src/account
import ./sign_in { SignInAgain }

// Goes around every screen.
pub view Layout(children: view()) {
  <title>"Round Book"</title>
  if Server.session_ended { <SignInAgain/> }

  // An invisible screen keeps its typing and its scroll position.
  <div class.signed-out={Server.session_ended}>children()</div>

  // The last title wins, and the screen's may be private.
  if Server.session_ended { <title>"Sign in again"</title> }
}

// Goes around the screens that a visitor may use.
pub view Lobby(children: view()) in Layout { <main class="flow narrow">children()</main> }

// Goes around the screens that need an account.
pub view Shell(children: view()) in Layout {
  live me = await Server.account.me()

  task live { await Server.follow_changes() }

  <div class="shell">
    <header>
      <a class="brand" href="/"><Icon name={icons.mailbox}/>"Round Book"</a>
      <nav>
        <a href="/" aria-current={if is_in("requests") { "page" }}>
          <Icon name={icons.clipboard_list}/>"Requests"
        </a>
        <a href="/rounds" aria-current={if is_in("rounds") { "page" }}>
          <Icon name={icons.map}/>"Rounds"
        </a>
        if @me.is_staff {
          <a href="/people" aria-current={if is_in("people") { "page" }}>
            <Icon name={icons.users}/>"People"
          </a>
        }
      </nav>
      <div class="row">
        <a class="me" href="/account">{@me.name}<small>{@me.role.title}</small></a>
        <button
          class="ghost icon"
          aria-label="Sign out"
          title="Sign out"
          on.click={Server.sign_out("/")}
        >
          <Icon name={icons.log_out}/>
        </button>
      </div>
    </header>
    <main class="stack">children()</main>
  </div>
  <dialog.ConfirmDialog/>
  <toasts.ToastList/>
}

fn is_in(section: Str) -> Bool { (router.segments().first() else "requests") == section }

// A screen's heading. Its children are the screen's buttons.
pub view Heading(eyebrow: Str, title: Str, children: view()) {
  <title>"{title} · Round Book"</title>
  <header class="heading">
    <hgroup><p class="eyebrow">{eyebrow}</p><h1>{title}</h1></hgroup>
    <div class="row screen-only">children()</div>
  </header>
}

// An input and its label. If what's typed is refused, Stet puts the reason after the label, inside
// the div.
pub view Field(label: Str, ...input) {<div><label>{label} <input .../></label></div>}

// A round's name, with the color that it has in every figure.
pub view RoundTag(round: Round) {
  <span class="round-tag round-{round.number}">{round.title()}</span>
}

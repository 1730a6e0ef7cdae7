// Every round, and who walks it.
import ../../src/rounds
import ./layout { Layout }

view RoundsScreen() at "/" in Layout {
  live today = await Server.rounds.plan(none)

  <h1>"Rounds"</h1>
  <ul class="list">
    for plan in @today.rounds {
      <li>"{plan.round.title()}: {plan.carrier?.name else "no carrier"}"</li>
    }
  </ul>
  <button on.click={Server.sign_out("/")}>"Sign out"</button>
}

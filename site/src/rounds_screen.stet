// Every round, and who walks it.
import ../../src/rounds
import ./layout { Layout }

view RoundsScreen() at "/" in Layout {
  live plans = await Server.rounds.list()

  <h1>"Rounds"</h1>
  <ul class="list">
    for plan in @plans {
      <li>"{plan.round.title()}: {plan.carrier?.name else "no carrier"}"</li>
    }
  </ul>
  <button on.click={Server.sign_out("/")}>"Sign out"</button>
}

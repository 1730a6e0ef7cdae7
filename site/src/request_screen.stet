// One request: what it asks for, who has signed it, and what it would do to both rounds.
import ../../src/requests
import ./effect { effect_of }
import ./history { History }
import ./layout { Heading, Shell }
import ./move_figures { MoveFigures }
import ./title_block { TitleBlock }

view RequestScreen(id: Text) at "/requests/{id}" in Shell {
  live sheet = await Server.requests.sheet(id)
  live shown = effect_of(@sheet)

  <Heading eyebrow="Request {id}" title={@sheet.summary.proposal.stretch.title()}/>
  <TitleBlock sheet={@sheet}/>
  <div class="workbench">
    <div class="stack screen-only">
      <History lines={@sheet.history}/>
    </div>
    if @shown is some(shown) {
      <MoveFigures effect={shown}/>
    } else {
      <p class="empty">"This request was withdrawn, so neither round changes."</p>
    }
  </div>
}

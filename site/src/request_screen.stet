// One request: what it asks for, who has signed it, and what it would do to both rounds.
import ../../src/requests
import ./effect { effect_of }
import ./layout { Heading, Shell }
import ./move_figures { MoveFigures }

view RequestScreen(id: Text) at "/requests/{id}" in Shell {
  live sheet = await Server.requests.sheet(id)
  live shown = effect_of(@sheet)

  <Heading eyebrow="Request {id}" title={@sheet.summary.proposal.stretch.title()}/>
  if @shown is some(shown) { <MoveFigures effect={shown}/> }
}

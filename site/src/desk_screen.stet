// The first screen, which has a carrier's own rounds.
import ../../src/account
import ../../src/rounds
import ./layout { Heading, Shell }
import ./round_card { RoundCard }
import ./words

view DeskScreen() at "/" in Shell {
  live plan = await Server.rounds.plan(none)

  <Heading eyebrow={words.day(@plan.day)} title="Requests"/>
  for round in @plan.rounds if round.is_mine { <RoundCard plan={round}/> }
}

# Notes

## Open questions
The brief doesn't settle these. Each says what the app does until the owner decides.

- **When is a move finished?** When it's withdrawn, or when it's approved and its start date has come. One that was sent back, or whose date passed unsigned, still holds its addresses, until its round's carrier or a supervisor withdraws it. It could lapse instead.
- **May a move start before one that's already approved for the same round?** No. It would change slot numbers in instructions that may have been printed. It can start on the same day or later. So approving one door for 90 days ahead stops every earlier move on both its rounds, even one with two signatures, and the supervisor isn't warned. The alternatives are a warning, or reissuing the later move's instructions.
- **Does sending a request back clear its signatures?** Yes, even if it's then sent again unchanged.
- **Does approving one move clear the signatures on another for the same round?** No. Its figures are redrawn, and it can't be signed further if the frame is now too full, or the place that was chosen has gone. So a carrier's agreement stands although the round has since grown. Clearing them would have everyone sign again.
- **Can an approval be undone?** No. Once the move has started, the stretch can be handed back by a new request.
- **Are the rounds themselves secret?** No. Everyone in the office can see who delivers where on any day, so a carrier can see the result of an approved move between two other rounds, though never its request. That gives away its stretch, its place and its date, even before it starts. Carriers could be shown only their own rounds.
- **Does a carrier's agreement bind the round's next carrier?** Yes. A signature stands even if its signer changes round or job, or leaves, and the new carrier can't send the request back. Giving out a round could clear it instead.
- **Must labels be recorded in order, and near the start date?** No. Instructions only work once every earlier move's labels are done on both frames. They say so, and when to do the work, but don't name the earlier move. The sorting lead is asked as soon as a move is approved, and can record a later one first. The app could refuse that.
- **How much may a supervisor do to accounts?** They can disable or enable any carrier or sorting lead, even one whom an admin disabled, and withdraw their invitations. They can also invite a second address of their own as a carrier, and the app would take that for another person. These could be left to an admin.

## Rules that always hold
1. Every address belongs to exactly one round on any day.
2. A round changes only by an approved move, from that move's start date. Today and the past are never rewritten.
3. Every round has at least one address, and no more than its frame has slots.
4. A request that overlaps another unfinished move is refused, and neither is altered.
5. Only a round's carrier can ask to hand over its addresses, and only they can change that request.
6. Changing the addresses or the date clears all signatures, and so does sending the request back. Nothing else clears them.
7. Nobody signs out of turn: first the receiving carrier, then a sorting lead, and last a supervisor. Nobody signs in another's name.
8. Nobody approves their own request or signs one twice, even if their job or round has changed since.
9. A move is approved only with all three signatures, and all of its stretch goes where the receiving carrier chose, in the direction that they chose.
10. Only the person whose turn it is can send a request back, and they have to give a reason.
11. An approved or withdrawn request stays that way, and nothing is ever taken out of a request's history.
12. Carriers see only the requests that touch their rounds.
13. Only a supervisor or an admin says who walks a round, and only an admin changes anyone's job.
14. Each change to a request adds one line to its history, which says who did what, and when.
15. Only a sorting lead records that a move's labels were moved, once, after it's approved.
16. No request's history, and nobody's work in a day, grows without limit. No limit stops a signature, a sending back or a withdrawal.

| Who | Sees | Does |
|-|-|-|
| A visitor | The sign-in form, and a map of the rounds as they first were | Nothing. Accounts are by invitation |
| A carrier | Every round, and the requests that touch theirs | Asks to hand over a stretch, changes or withdraws that request, and signs for a stretch that they'd receive |
| A sorting lead | Every round and request | Confirms that the frame has room, and records that the labels have been moved |
| A supervisor | Every round, request and account | Signs last, withdraws any open request, invites carriers, gives out rounds, and disables carriers and sorting leads |
| An admin | Every round, request and account | Gives out jobs and rounds, and loads the sample staff. Signs nothing |

## Other rules
- A stretch is a run of house numbers on one street, on both sides of it.
- A start date is from tomorrow to 90 days ahead, by the office's clock, which keeps UK time.
- A request whose start date has come can't be signed until its author gives it a new date.
- A request goes to a round that someone else walks. To offer the stretch to a different round, withdraw it and ask again.
- Once the form for a new request shows a receiving round, chosen or suggested, nothing that someone else does swaps it. If that round can't receive, the form says why, keeps what was entered, and can't be sent until another is chosen or that one can receive again. A suggestion still follows the author's own changes to the addresses, unless its round has been lost.
- A reason or a name has to have at least one character that shows.
- Changing only a request's note keeps its signatures.
- A request with 100 lines of history can't be changed or sent again, so its author withdraws it and asks afresh. Someone who has added 300 lines to histories in 24 hours can't make or change a request until fewer are that recent.
- A stretch that doesn't fit the frame can be asked for and agreed to, since another move may make room. It can't be confirmed or approved.
- The target for a round is 3 hours. Going over it is shown, and doesn't stop a move.
- A frame has one slot for each address, in walking order from the top left, with no gaps.
- A request's "before" figures include every move that was approved ahead of it, even one that hasn't started. Once it's approved, they never change. A withdrawn request has none.
- A round's time is the shortest way from the office past its doors in order and back, at 80 m a minute, plus 75 seconds at a house, 80 at a new house and 120 at a shop.
- Until the receiving carrier chooses a place, the figures show the quickest one, and say so.
- A round has at most one carrier, and a carrier may cover several. Requests follow the round, so a new carrier sees its old ones, and may withdraw an open one that would give its addresses away.
- Someone who is disabled, or stops being a carrier, loses their rounds.
- A move starts on its date whether or not anyone has recorded that the labels were moved.
- The ticks on the label instructions only keep the reader's place, and aren't saved.
- Reloading the form for a new request forgets the addresses, and quotes the date and the note in a notice. They come back, with the chosen colleague, once a street is chosen again.
- The sample staff can be loaded once, and only while no round has a carrier.

# Notes
SPEC.md has the brief, and README.md has the known limits. Here a request for new houses counts as a move on its one round, which receives them.

## Rules that always hold
1. **Addresses.** On any day, every address is on exactly one round, and every round has at least one address and no more than its frame has slots.
2. **Changes to a round.** A round's addresses change only by an approved move, from its start date. Today's and the past's are never rewritten. A round's moves start in the order that they're approved, and may share a day.
3. **New houses.** A house is added only once, and is on no round before its start date. It has one of the 12 numbers after its street's last original one, which can be asked for in any order and with gaps.
4. **Overlaps.** A request that overlaps another unfinished move is refused, and neither is altered. A move is finished when it's withdrawn, or when it's approved and its start date has come. A request never lapses.
5. **Asking.** Only a round's carrier asks to hand over its addresses, and only an admin asks for new houses. Only the author changes a request, while they still have that round or job. Its receiving round never changes.
6. **Signing.** The receiving carrier signs first, then a sorting lead, and last a supervisor, each in their own name. Nobody signs their own request or signs one twice, even if their job or round has changed. Only the person whose turn it is sends a request back, with a reason.
7. **Clearing signatures.** Changing the addresses or the date clears all signatures, and so does sending the request back. Nothing else does, so a carrier's agreement binds the round's next carrier.
8. **Approval.** A move is approved only with all three signatures. All of its stretch then goes where the receiving carrier chose, in the direction that they chose. An approved or withdrawn request stays that way.
9. **History.** Each change to a request adds one line to its history, which says who did what, and when. No line is ever taken out. Anyone who may see a request can read the note as each signer saw it, unless it was both written and replaced under a release that didn't keep the words.
10. **Privacy.** Carriers see only the requests that touch their rounds, and no warning, instruction or refusal tells them of another. Everyone may see every round on any day, and so the result of any approved move, even before it starts.
11. **Staff.** Only a supervisor or an admin says who walks a round. Only an admin changes anyone's job, lets a disabled person back in, or shuts out a sorting lead. So a supervisor can't withdraw a disabled carrier's invitation, which would free the address.
12. **Labels.** Only a sorting lead records that a move's labels were moved, once, after it's approved. They can from three days before it starts, once the labels of every move that was approved before it on either round are recorded.
13. **Shelves.** Only a sorting lead records that a shelf was fitted or taken off, in their own name, and no record is ever changed. A frame has ten shelves at most, and never fewer than it began with. Earlier days and approved requests keep the shelves that they had.
14. **Taking a shelf off.** Only a frame's bottom shelf is taken off, when it's empty, so no label moves. It's empty if the round needs none of its slots today or after any approved move, and no move whose labels are unrecorded has one going onto it or off it. An open request doesn't hold a shelf.
15. **Limits.** A request with 100 lines of history can't be changed or sent again. Someone who has added 300 lines in 24 hours can't make or change a request, and someone who has made 300 records of shelves in that time can't take one off. No limit stops a signature, a sending back, a withdrawal or a fitting.
16. **Forms.** A form's tick, button and figures show the one round and stretch that it sends. It never sends a mix of two choices, and nothing that someone else does swaps the round that it shows.
17. **The quickest place.** It's the shortest walk in meters of all that the receiving carrier can choose: first, or after any door, in either direction. A tie goes to a place that isn't between two doors of one street, then to one that isn't between two consecutive numbers, and then to the earliest place and the rising numbers.

## Other rules
### People
| Who | Sees | Does, besides asking and signing |
|-|-|-|
| A visitor | The sign-in form, and a map of the rounds as they first were | Nothing |
| A carrier | Every round, and the requests that touch theirs | Withdraws an open request that would give their round's addresses away |
| A sorting lead | Every round and request | Records labels and shelves |
| A supervisor | Every round, request and account | Withdraws any open request, gives out rounds, invites and disables carriers, and withdraws their invitations |
| An admin | Every round, request and account | Withdraws any open request for new houses, gives out jobs and rounds, and invites, disables and enables anyone else. Signs nothing |

- A round has at most one carrier, and a carrier may cover several. Requests follow the round, so a new carrier sees its old ones.
- Someone who is disabled, or stops being a carrier, loses their rounds.
- A reason or a name has to have at least one character that shows.

### Requests
- A stretch is a run of house numbers on one street, on both sides of it. One that's handed over can have old and new numbers, but none that's unbuilt or hasn't started.
- A request goes to a round that someone else walks. Requests for new houses are numbered for each round, as N-3-01 and N-3-02.
- A start date is from tomorrow to 90 days ahead, by UK time. Once it has come, the request can't be signed until its author gives it a new one.
- If a date is before an approved move's, the refusal gives that move's day, even if it's between two other rounds.
- A stretch that doesn't fit the frame can be asked for and agreed to, but not confirmed or approved. Nor can a request be signed further if the place that was chosen has gone.
- Nobody takes over a request from an author who has lost the round or job. It can still be signed or withdrawn.
- Beside the button to approve, the supervisor is told that the rounds can then have no earlier move, unless the date is tomorrow or has come. The requests that are being signed and would need a new date only because of this approval are listed, soonest first.
- If the note alone is changed, the request names each person whose standing signature came before the last such change. That stays after approval, and even if the note is emptied or put back.
- The history quotes the first note and each new one, or says that it was removed. A note of only spaces counts as none. If a line was saved without its words, the next change also says what the note read before.

### Forms
- The suggested round follows the author's changes to the addresses. Pressing a round chooses it, even if it's already ticked.
- If the round that's shown can no longer receive, the form says why and keeps what was entered. It can't be sent until another is chosen, or that one can receive again.
- The form for new houses doesn't offer a number that's built, or is in a request that isn't withdrawn.
- If the addresses are changed elsewhere, "Change request" shows the saved ones, unless its author has picked some there. Then it keeps her choice, and says which the request now has. Save is refused once if the request differs from when she first entered anything.
- Reloading the form for a new request forgets the addresses, and quotes the date and the note in a notice. They come back, with the chosen colleague, once a street is chosen again, unless a door, the map or the suggested round had been pressed.

### Figures
- A round's time is the shortest way from the office past its doors in order and back, at 80 m a minute, plus 75 seconds at a house, 120 at a shop, and 80 at a new house on any street. The target is 3 hours, and going over it doesn't stop a move.
- A frame has one slot for each address, in walking order from the top left, with no gaps.
- A request's "before" figures include every move that was approved ahead of it, even one that hasn't started. Once it's approved they never change, and a withdrawn request has none.
- Until a place is chosen, the figures use the quickest, and say so. So do a form's minutes and its suggestion, and "Change request" once its addresses or date differ from the saved ones.
- The receiving carrier's list always has the quickest place. Only one that's just as short is badged with it, and not one that rounds to the same minutes.
- A street's 12 new houses make six facing pairs, 50 m apart around its middle, with odd numbers on the old odd side. They stand behind the old houses, and are numbered back from the far end. Corn Alley and Water Lane have no old houses, so theirs are at the roadside, and rise from School Lane and Quay Street.
- The Rounds screens have a new house from its start date, and the first screen's map has it in red until then. A request's map shows other rounds' new houses faintly: all that are approved while it's open, and afterward those that stood on the day that it was approved.

### Labels and shelves
- Until its labels can be recorded, a move isn't waiting for the sorting lead. In place of the button, they're given the first day allowed, and each move that has to come first.
- Labels that an earlier release let someone record out of order stay recorded.
- The first step of the instructions names each earlier move that's still to be done, of those that the reader may see. The ticks aren't saved.
- For new houses, the instructions open a gap, and then list each label to write, with its slot.
- A shelf has 12 slots, and counts from the day that it's recorded. Fitting one or taking one off doesn't make anyone look again before they sign.
- A shelf is confirmed by its letter. Fitting one that's there, or taking off one that has gone, does nothing. Taking off one that was never fitted is refused, and if one isn't empty, the reason is given in place of the button.
- A round's screen lists its fittings and removals up to the day that it shows, oldest first. It offers neither on a past day, and on a later day it offers today's.
- Records of shelves count in the order that they were made. If the clock was fast for one, it counts no later than the start of a move that was approved after it, or the day of a removal that was recorded after it. A fitting never counts before a removal that was recorded ahead of it.

# Notes

## Open questions
There are none.

## Rules that always hold
In these notes, a request for new houses counts as a move on its one round, which receives them.

1. Every address belongs to exactly one round on any day. A new house is on none before its start date, and on exactly one on every day from then on.
2. A round's addresses change only by an approved move, from that move's start date. Today's and the past's are never rewritten.
3. On every day, every round has at least one address, and no more than its frame has slots that day.
4. A request that overlaps another unfinished move is refused, and neither is altered.
5. Only a round's carrier can ask to hand over its addresses, and only they can change that request. Only an admin can ask for new houses, and only that admin can change the request, while they still are one.
6. Changing the addresses or the date clears all signatures, and so does sending the request back. That's so even if it's then sent again unchanged. Nothing else clears them, not even another approval or a new carrier.
7. Nobody signs out of turn: first the receiving carrier, then a sorting lead, and last a supervisor. Nobody signs in another's name.
8. Nobody approves their own request or signs one twice, even if their job or round has changed since.
9. A move is approved only with all three signatures, and all of its stretch goes where the receiving carrier chose, in the direction that they chose.
10. Only the person whose turn it is can send a request back, and they have to give a reason.
11. An approved or withdrawn request stays that way, and nothing is ever taken out of a request's history.
12. Carriers see only the requests that touch their rounds, and no warning, instruction or refusal tells them of another.
13. Only a supervisor or an admin says who walks a round, and only an admin changes anyone's job.
14. Each change to a request adds one line to its history, which says who did what, and when.
15. Only a sorting lead records that a move's labels were moved, once, after it's approved. They're never recorded more than three days before it starts, or ahead of an earlier move's on either frame.
16. No request's history, and nobody's work in a day, grows without limit. No limit stops a signature, a sending back or a withdrawal.
17. Only an admin lets a disabled person back in, or shuts out a sorting lead.
18. An address is added only once, and only with three signatures, none of them its author's. It's one of the 12 numbers after its street's last original one.
19. Only a sorting lead records that a shelf was fitted or taken off, in their own name, and no record is ever changed. A frame has ten shelves at most, and never fewer than it began with.
20. Earlier days, and the figures of requests that were already approved, keep the shelves that they had.
21. Only a frame's bottom shelf is taken off, and only when it's empty. That moves no label.
22. A form's tick, button and figures show the one round and stretch that it sends, and it never sends a mix of two choices.
23. Anyone who may see a request can read the note as each signer saw it. The only exception is a note that was both written and replaced under a release that didn't keep the words.
24. No place that the receiving carrier can choose is quicker than the one that's called the quickest.

| Who | Sees | Does |
|-|-|-|
| A visitor | The sign-in form, and a map of the rounds as they first were | Nothing. Accounts are by invitation |
| A carrier | Every round, and the requests that touch theirs | Asks to hand over a stretch, changes or withdraws that request, and signs for a stretch that they'd receive |
| A sorting lead | Every round and request | Confirms that the frame has room, and records that the labels have been moved or a shelf has been fitted or taken off |
| A supervisor | Every round, request and account | Signs last, withdraws any open request, invites carriers, gives out rounds, disables carriers, and withdraws their invitations |
| An admin | Every round, request and account | Gives out jobs and rounds, invites, disables and enables anyone else, and loads the sample staff. Asks for new houses, and withdraws any open request for them. Signs nothing |

## Other rules
- A stretch is a run of house numbers on one street, on both sides of it. One that's handed over can have old and new numbers, but none that's unbuilt or hasn't started.
- A start date is from tomorrow to 90 days ahead, by the office's clock, which keeps UK time.
- A request whose start date has come can't be signed until its author gives it a new date.
- A move is finished when it's withdrawn, or when it's approved and its start date has come. A request never lapses, so one that was sent back, or whose date passed unsigned, holds its addresses until it's withdrawn.
- A round's moves start in the order that they're approved, so that printed slot numbers stay right. A move can start on the same day as an approved one, but not before. The refusal gives that day, even if the approved move is between two other rounds, and never names it.
- Beside the button to approve, the supervisor is told that the request's rounds can then have no earlier move, unless the date is tomorrow or has come. The requests that are being signed, touch either round and would need a new date only because of this approval are listed, soonest first. They may still approve.
- An approval can't be undone. Once the move has started, the stretch can be handed back by a new request.
- Approving one move redraws the figures of another for the same round. That can't be signed further if the frame is now too full, or the place that was chosen has gone.
- A signature stands even if its signer changes round or job, or leaves, so a carrier's agreement binds the round's next carrier.
- Everyone may see every round on any day, and so the result of an approved move between two other rounds, even before it starts.
- Each account counts as one person, though a supervisor could invite a second address of their own as a carrier.
- A request goes to a round that someone else walks. To offer the stretch to a different round, withdraw it and ask again.
- Once the form for a new request shows a receiving round, chosen or suggested, nothing that someone else does swaps it. If that round can't receive, the form says why, keeps what was entered, and can't be sent until another is chosen or that one can receive again, when it's picked again. A suggestion still follows the author's own changes to the addresses, unless its round has been lost.
- Pressing a round chooses it, even if it's already ticked. One that hasn't been pressed is only a suggestion.
- If a request's addresses change while "Change request" is open on another screen, that screen shows the saved ones, unless its author has picked some there. Then it keeps her whole choice, and says which addresses the request now has. Save is refused once if the request differs from when she first entered anything there.
- While "Change request" has the saved addresses and date, its figures are the request's own. Once either differs, they show the quickest place, and say so.
- A reason or a name has to have at least one character that shows.
- Changing only a request's note keeps its signatures. Beside the note, even an emptied one, the request then names each person whose standing signature came before the last change. That stays after approval, and even if the old words are put back.
- The history quotes the first note, and each new one in the line for its change, or says that it was removed. A note of only spaces counts as none. A line that was saved without its words quotes nothing, so the line that next changes the note also says what it read before.
- A request with 100 lines of history can't be changed or sent again, so its author withdraws it and asks afresh. Someone who has added 300 lines to histories in 24 hours can't make or change a request until fewer are that recent.
- A stretch that doesn't fit the frame can be asked for and agreed to, since another move may make room. It can't be confirmed or approved.
- The target for a round is 3 hours. Going over it is shown, and doesn't stop a move.
- A frame has one slot for each address, in walking order from the top left, with no gaps.
- A request's "before" figures include every move that was approved ahead of it, even one that hasn't started. Once it's approved, they never change. A withdrawn request has none.
- A round's time is the shortest way from the office past its doors in order and back, at 80 m a minute, plus 75 seconds at a house, 80 at a new house and 120 at a shop. A house that's added takes 80 on any street.
- Until the receiving carrier chooses a place, the figures show the quickest one, and say so. The minutes beside each round on the form, and the suggestion, use it too.
- The quickest place is the shortest walk in meters: first, or after any door, in either direction. A tie goes to a place that isn't between two doors of one street, then to one that isn't between two consecutive numbers, and then to the earliest place and the rising numbers.
- The receiving carrier's list of places always has the quickest. Only a place that's just as short is badged with it, and not a longer one that rounds to the same minutes.
- A round has at most one carrier, and a carrier may cover several. Requests follow the round, so a new carrier sees its old ones, and may withdraw an open one that would give its addresses away.
- Someone who is disabled, or stops being a carrier, loses their rounds.
- A supervisor can't withdraw the invitation of a carrier who is disabled, since they could then invite the address again.
- A move's labels can be recorded from three days before its start date, or on any later day, once those of every move that was approved before it on either round have been. A refusal gives the first day allowed, and names each such move. Records that were made out of order before this rule stand.
- Until its labels can be recorded, a move isn't waiting for the sorting lead, and its instructions give them the reason in place of the button. The instructions can be read and printed from the approval on. Their first step names each earlier move that's still to be done, of those that the reader may see.
- A move starts on its date whether or not anyone has recorded that the labels were moved.
- The ticks on the label instructions only keep the reader's place, and aren't saved.
- Reloading the form for a new request forgets the addresses, and quotes the date and the note in a notice. They come back, with the chosen colleague, once a street is chosen again, unless a door, the map or the suggested round had been pressed.
- The sample staff can be loaded once, and only while no round has a carrier.

## New houses
- A street's 12 new numbers can be asked for in any order, and with gaps. A request is refused if any of its numbers is beyond them, is already an address, or is in another request that isn't withdrawn. The form doesn't offer those.
- The requests are numbered for each round, as N-3-01 and N-3-02. The round has to have a carrier, and can't be changed afterward.
- Nobody takes over a request whose author is no longer an admin. It can still be signed, but if it's sent back or needs a new date, an admin has to withdraw it and ask again.
- **Where they stand.** The 12 make six facing pairs, 50 m apart and centered on the middle of the street, with odd numbers on the same side as the old odd ones. They're in a second row, behind the old houses. Their numbers run back from the street's far end, so 17 and 18 Russet Row are the pair nearest to 16. Corn Alley and Water Lane have no old houses, so theirs are at the roadside, and rise from the street's start like any others. Water Lane starts at Quay Street, and Corn Alley at School Lane.
- The Rounds screens have a house from its start date. The first screen's map shows an unfinished request's houses in red, as it does a move's.
- Behind a request's own rounds, its map shows the other rounds' new houses faintly. While it's open, that's all that are approved. Once it's approved, it's those that stood on that day, so the figure never changes.
- The label instructions open a gap, and then list each new label to write, with its slot.

## Shelves
- A shelf adds 12 empty slots at the bottom of the frame from the day that it's recorded, and taking it off leaves 12 fewer from that day. Neither moves a label, clears a signature, or makes anyone look again before they sign.
- A shelf is empty if the round needs none of its slots today or after any move that's been approved, and no move whose labels are still to be recorded has one going onto it or off it, even if that move has started. Otherwise the sorting lead is given the reason in place of the button.
- Someone who has recorded 300 fittings and removals in 24 hours can't take a shelf off until fewer are that recent. They can still record a fitting.
- An open request doesn't hold a shelf. If it no longer fits, it keeps its signatures, and can't be confirmed or approved until there's room.
- The sorting lead confirms a shelf by its letter. So fitting one that's already there, or taking off one that has already gone, does nothing, and the first record stands. Taking off one that was never fitted is refused.
- A round's screen lists each fitting and removal up to the day that it shows, oldest first, and draws the frame as the last of them left it. It offers neither on a day in the past. On a later day it offers the same as today, and the record counts from today.
- Records count in the order that they were made. If the clock was fast for one, it counts no later than the start of a move that was approved after it, or the day of a removal that was recorded after it. A fitting never counts before a removal that was recorded ahead of it.

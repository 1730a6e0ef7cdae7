# Reviews
Each review describes the commit that it names. Since then, the first review's three bugs have been fixed, and so have the second's first bug and its gap about rewritten notes. The rest still stand.

## 8 January 2027, of commit 0e3ed03
Three bugs, all in the page. I found none in what the server allows or saves.

**What I tried.** On the built server: a stranger, a carrier asking for a hidden request, a repeated call, six overlapping proposals at once, racing signatures, an approval racing a shelf's removal, odd shelf numbers, notes and email addresses, and a kill and restart. I filled all four frames to 120 slots with 186 approvals, of which the slowest took 18 ms. In Chromium and in scenes: two tabs, reloads and Back on the request forms, the choice of a place and the label ticks, requests that change under a signer, odd addresses and dates, the printed instructions, a 19-hour round's figures, and a clock that's set back.

Each case starts with the sample staff.

### Bugs
**1. The form for changing a request can swap in addresses that nobody chose.**
- Input: Priya asks to hand 1–10 Mill Lane to Round 3, and opens "Change request" on two screens. On the first she presses doors 3 and 6, and doesn't save yet. On the second she chooses Kiln Lane, and saves.
- Right: the first screen keeps her 3–6 Mill Lane, or shows the saved 1–10 Kiln Lane, and says that the request has changed. The spec has the carrier select the addresses.
- Seen: it turns to **3–6 Kiln Lane**, with no notice. Save is refused once, with "this has changed since you opened it", and a second press saves 3–6 Kiln Lane.
- Other choices go wrong too. If she chooses Kiln Lane on the first screen and saves 11–12 Mill Lane on the second, the first draws 11–12 Kiln Lane, which aren't addresses. Starting from 1–12 Mill Lane, if she picks 1–4 on the first and saves 9–12 on the second, the first loses its street and doors, and Save says "Stretch last: That street can't have those numbers."

**2. The place that's called the quickest usually isn't, for new houses on a street that the round already walks.**
- Input: the admin asks for 13–24 Quay Street on Round 3, and Tom opens the request.
- Right: +20 min, as after 6 Quay Street, which the same screen offers under "Or after any door". NOTES.md says that until a place is chosen, "the figures show the quickest one".
- Seen: Fig. 1 says "these figures use the quickest: after 12 Ferry Road", and Fig. 2 says **+26 min**. Two places at +26 min are badged "Quickest", and stay so while 6 Quay Street is chosen and Fig. 2 says +20 min. A carrier who trusts the badge walks 6 minutes more every day.
- With all 12 new houses going to the street's own round, it's wrong on 20 of the 24 streets, by up to 6 minutes. It was right for all 72 ways to hand over a whole original street.

**3. The form for changing a request says that no place has been chosen when one has, and draws the wrong figures.**
- Input: Priya asks to hand 1–12 Mill Lane to Round 3. Tom agrees to it after 8 Weir Lane, low numbers first, and Lena confirms. Priya opens "Change request", and edits only the note.
- Right: Tom's place, as on the request's own screen: +49 min, with the stretch in C11–D10. NOTES.md has the figures show the quickest place only until he chooses, and a new note keeps his signature.
- Seen: "No place has been chosen, so these figures use the quickest: after 14 Bridge Street", **+26 min**, and slots B3–C2. Once she saves, the request shows +49 min again, so nothing wrong is saved.

### For the owner to decide
README.md, NOTES.md or a claim allows each of these. I tried each, and it could hurt someone.
- **A supervisor can sign for the receiving carrier, under that carrier's name.** Sam invites a second address of his own as "Tom Okafor", gives it Round 3, agrees, gives the round back to Tom, and approves once Lena has confirmed. The signatures read Tom Okafor, Lena Fischer and Sam Whitlock, though Tom did nothing. Should two accounts be allowed the same name?
- **One approval can hold up two rounds for 90 days, and can't be undone.** Once 1 Mill Lane is approved for 30 May, new houses on Round 3 are refused any earlier date. The supervisor is warned first.
- **A move takes effect with its labels unmoved, and only the sorting lead is prompted.** A day after the start, the first screen tells Tom and Sam just "In effect", while the frames would still sort that mail to the old round.
- **An old question can take off a shelf that has been fitted again.** Lena leaves "Has shelf G been taken off?" open in a hidden tab, takes G off and fits it again elsewhere, and then confirms. A second removal is recorded. In a tab that stays visible, the question closes by itself.
- **Putting a fast clock right leaves odd results.** Mill Lane ended up in two approved moves that hadn't started, though it was on one round each day. A shelf that was taken off while the clock was three days fast was still drawn, as 84 slots, beside a button to record that same shelf.

## 8 January 2027, a second review, of commit 257abae
Four more bugs, all in the page. The first sends a request to a round other than the one on its button, and the rest are small. I found none in the server. The code is as the review above saw it, so its bugs stand.

**What I tried,** leaving out what that review did. On the built server: upgrading data through the last two releases and going back, invitations and reset links of people who are then disabled or promoted, two admins demoting each other at once, 167 accounts, and reasons that show as nothing. In Chromium and in scenes: the forms by mouse and keyboard, pressing a choice twice, pressing and dragging the map, searching each table, typing dates on a slow line, a screen left open past midnight, the links in the supervisor's warning, losing a round with a dialog open, Back after signing out, a phone's width, and crowded figures. I couldn't try `out/backup`, since this copy of Stet lacks the tool that makes it.

Each case starts with the sample staff.

### Bugs
**1. "Send to Tom Okafor" sends the request to Owen.**
- Input: Priya opens "Hand over a stretch" and chooses Russet Row. Round 1 (Owen) is suggested, and she presses it, though it's already ticked. She narrows the stretch by pressing doors 1 and 12, gives a date, and sends it.
- Right: the tick, the button, the figures and the saved request all have one round. That should be Round 1, since she pressed it, and NOTES.md has only a suggestion follow the addresses.
- Seen: Round 1 stays ticked, but the button says **"Send to Tom Okafor"**, and the figures draw Round 3, at +42 min and 22 minutes under target. The request is saved as **2-1-01, to Owen**, whose round it takes 17 minutes over target. There's no notice. A request's round can't be changed, so if she went by the button, she has to withdraw it.
- New houses go wrong too. The admin chooses Water Lane, presses the suggested Round 3, and changes to Abbey Road. "Send to Owen Price" then saves N-3-01, for Tom.
- It's right if she never presses the suggested round, or presses another one first. A scene shows it too.

**2. On a slow line, a date that's typed into "As on" gets the wrong year.**
- Input: on the Rounds screen in Chromium, with 200 ms of latency, type 12 25 2026 into "As on", month first, at 120 ms a key. With 400 ms of latency, 250 ms a key does it too. This was in January 2027.
- Right: the rounds on 25 December 2026, as with 100 ms of latency or none.
- Seen: the field loses the digits of the year that have been typed, and the screen shows **25 December 2027**. Leaving the field gives "As on: Enter the year in full.", though it was typed in full. On a round's screen, 03 15 2027 gets that message too, with the right day.

**3. Searching the street index for a round finds nothing.**
- Input: on the Rounds screen, search the street index for "Round 3".
- Right: its five streets, since each row says "Round 3".
- Seen: **"No results"**, as for "Round 1" and "Round". The word "riverside", which the table doesn't show, finds the five.

**4. One callout can hide another on a map.**
- Input: Priya asks to hand over 1–2 Kiln Lane and then 15–16 Russet Row, and opens the first screen.
- Right: a number that can be read at each stretch, as the legend has.
- Seen: **balloon 2 wholly covers balloon 1**, so both stretches point to "2", which the legend calls 1–2 Kiln Lane.
- A round's frame has a milder fault. Once 11–12 Mill Lane is on Round 3 after 4 Bridge Street, callouts 1 and 2 share one line, which doesn't show which slot is whose.

### For the owner to decide
I tried each of these, and it could hurt someone. NOTES.md allows the first, and doesn't rule out the others.
- **A note can be rewritten under other people's signatures.** Tom and Lena sign with Priya's note "Only until June". She changes it to "Tom has agreed to keep this for good", and Sam approves with that beneath their signatures. The history says just "changed the note", and no screen has the words that they signed.
- **A round's carrier ignores "As on".** Sam opens Round 3 as on a day two weeks ahead, and saves Marta as its carrier. Tom loses the round and its requests at once, and the form doesn't say so. Last week's Round 3 then shows Marta too, and the request that Tom signed reads "To Round 3 Marta Kowal".
- **One press records that the labels were moved, and it can't be undone.** A shelf has to be confirmed, but this asks nothing, even with none of 56 labels ticked. A slip ends the only prompt to move them.
- **A request whose date has passed is still "Waiting for you" to its next signer.** Sam's first screen says "Give the last signature", and the request's button is disabled until Priya gives it a new date.

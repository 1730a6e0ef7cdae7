# Reviews

## 8 January 2027, of commit 0e3ed03
Three bugs, all in the page. I found none in what the server allows or saves.

**What I tried.** On the built server: a stranger, a carrier asking for a hidden request, a repeated call, six overlapping proposals at once, racing signatures, an approval racing a shelf's removal, odd shelf numbers, notes and email addresses, and a kill and restart. I filled all four frames to 120 slots with 186 approvals, of which the slowest took 18 ms. In Chromium and in scenes: two tabs, reloads and Back on the request forms, the choice of a place and the label ticks, requests that change under a signer, odd addresses and dates, the printed instructions, a 19-hour round's figures, and a clock that's set back.

Each case starts with the sample staff.

### Bugs
**1. The form for changing a request can swap in addresses that nobody chose.**
- Input: Priya asks to hand 1–10 Mill Lane to Round 3, and opens "Change request" on two screens. On the first she presses doors 3 and 6, and doesn't save yet. On the second she chooses Kiln Lane, and saves.
- Right: the first screen keeps her 3–6 Mill Lane, or shows the saved 1–10 Kiln Lane, and says that the request has changed. The spec has the carrier select the addresses.
- Seen: it turns to **3–6 Kiln Lane**, with no notice. Save is refused once, with "this has changed since you opened it", and a second press saves 3–6 Kiln Lane.
- Other choices go wrong too. If she chooses Kiln Lane on the first screen and saves 11–12 Mill Lane on the second, the first draws 11–12 Kiln Lane, which aren't addresses. Starting from 1–12 Mill Lane, if she picks 1–4 on the first and saves 9–12 on the second, the first loses its street and doors, and Save says "Stretch last: That street can't have those numbers."

**2. The place that's called the quickest usually isn't, for new houses on a street that the round already walks.**
- Input: the admin asks for 13–24 Quay Street on Round 3, and Tom opens the request.
- Right: +20 min, as after 6 Quay Street, which the same screen offers under "Or after any door". NOTES.md says that until a place is chosen, "the figures show the quickest one".
- Seen: Fig. 1 says "these figures use the quickest: after 12 Ferry Road", and Fig. 2 says **+26 min**. Two places at +26 min are badged "Quickest", and stay so while 6 Quay Street is chosen and Fig. 2 says +20 min. A carrier who trusts the badge walks 6 minutes more every day.
- With all 12 new houses going to the street's own round, it's wrong on 20 of the 24 streets, by up to 6 minutes. It was right for all 72 ways to hand over a whole original street.

**3. The form for changing a request says that no place has been chosen when one has, and draws the wrong figures.**
- Input: Priya asks to hand 1–12 Mill Lane to Round 3. Tom agrees to it after 8 Weir Lane, low numbers first, and Lena confirms. Priya opens "Change request", and edits only the note.
- Right: Tom's place, as on the request's own screen: +49 min, with the stretch in C11–D10. NOTES.md has the figures show the quickest place only until he chooses, and a new note keeps his signature.
- Seen: "No place has been chosen, so these figures use the quickest: after 14 Bridge Street", **+26 min**, and slots B3–C2. Once she saves, the request shows +49 min again, so nothing wrong is saved.

### For the owner to decide
README.md, NOTES.md or a claim allows each of these. I tried each, and it could hurt someone.
- **A supervisor can sign for the receiving carrier, under that carrier's name.** Sam invites a second address of his own as "Tom Okafor", gives it Round 3, agrees, gives the round back to Tom, and approves once Lena has confirmed. The signatures read Tom Okafor, Lena Fischer and Sam Whitlock, though Tom did nothing. Should two accounts be allowed the same name?
- **One approval can hold up two rounds for 90 days, and can't be undone.** Once 1 Mill Lane is approved for 30 May, new houses on Round 3 are refused any earlier date. The supervisor is warned first.
- **A move takes effect with its labels unmoved, and only the sorting lead is prompted.** A day after the start, the first screen tells Tom and Sam just "In effect", while the frames would still sort that mail to the old round.
- **An old question can take off a shelf that has been fitted again.** Lena leaves "Has shelf G been taken off?" open in a hidden tab, takes G off and fits it again elsewhere, and then confirms. A second removal is recorded. In a tab that stays visible, the question closes by itself.
- **Putting a fast clock right leaves odd results.** Mill Lane ended up in two approved moves that hadn't started, though it was on one round each day. A shelf that was taken off while the clock was three days fast was still drawn, as 84 slots, beside a button to record that same shelf.

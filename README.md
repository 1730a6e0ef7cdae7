# Round Book

A delivery office's web app for passing a stretch of street from one postal round to another. A carrier selects the addresses and a start date. The request draws both rounds' walking times and sorting frames, before and after, as numbered figures. The receiving carrier, the sorting lead and the supervisor sign in turn, and approval issues instructions for moving the slot labels. An admin brings new houses onto a round by the same three signatures, and the sorting lead records the shelves that are fitted to make room, and the empty ones that are taken off. [NOTES.md](NOTES.md) has the rules.

## Starting it
It's written in Stet, and its tests and `--watch` need Node 22.15 or later.

    ADMIN_EMAIL=you@example.com ADMIN_PASSWORD='choose one' stet run --watch

Open http://127.0.0.1:8081, sign in, and load the sample staff on the People screen, with a password of your choice. Then follow a move through the office:

| Sign in as | Who | Try |
|-|-|-|
| priya@example.com | Round 2's carrier, 8 minutes over target | Hand over Mill Lane. Russet Row won't fit Tom's frame until it has another shelf |
| tom@example.com | Round 3's carrier | Choose where it fits |
| lena@example.com | The sorting lead | Confirm the frame, and move the labels from three days before the start. Record a shelf on a round's screen, and take it off again |
| sam@example.com | The supervisor | See what it would block, and approve it or send it back |
| owen@ or marta@example.com | The other carriers | See that the request is hidden |
| you@example.com | The admin | Add new houses on Water Lane |

A real office invites its people instead. The town of Alderwick, its four rounds and the time estimates are made up, and are fixed in share/, with no screen to edit them. Only houses and shelves can be added, and only an added shelf can be taken off.

## The code
- share/ has what both sides work out: the town, walking times, frames and label instructions.
- src/ is the server. Start with move.stet, state.stet and access.stet. A request for new houses is a `Move` whose `from` is none.
- site/src/ is the page, and src/screens/ has its tests.

The page uses Stet's look, data tables, zoomable picture, dialogs, menus, toasts and icons. The supervisor's warning is a few lines in a narrow panel, so it's a plain list and not a data table, as is the list of a frame's fittings and removals, which is always read oldest first. The page leaves out extra/sortable, since the receiving carrier places one stretch and may not reorder the rest, and the combobox, since the town has only 26 streets and a round's doors are listed in walking order.

## What's proved, and what's tested
The proofs are about the server and the label instructions. Nothing about the screens is proved, so a form could still send something that its user didn't choose, or a figure could be wrong. [REVIEWS.md](REVIEWS.md) has the bugs that reviews have found.

### Proved of every call to the server
`stet prove --thorough` proves these, and the server also checks them before it saves a change. A request for new houses counts as a move here.

Rounds:
- On any day, every address is on exactly one round, and no round is empty or too big for the frame that it has that day.
- A round's addresses change only when a move is approved that starts after today.
- An approval puts the whole stretch on the receiving round from its start date, at the chosen place and in the chosen direction. The rest of each walk stays in order.
- A new house is added only by approving a request for it, and is on no round before its start date. Nobody can ask for or approve a number that's an original address or has already been approved.
- Only a supervisor or an admin says who walks a round.

Requests:
- Only a round's carrier asks to hand over its addresses, and only an admin asks for new houses. Only a request's author changes it, while they still have that round or job.
- A new or changed stretch never overlaps another unfinished move.
- Changing the addresses or the date clears the signatures, and so does sending the request back. Nothing else does.
- Nobody signs out of turn, in another's name, or for their own request, and nobody signs one twice.
- Nobody confirms or approves a stretch that the frame has no room for.
- Only the person whose turn it is sends a request back, and they give a reason.
- Only the giving carrier or a supervisor withdraws a request, or for new houses, an admin or a supervisor.
- Each change adds one line to the request's history, which says who did what, and when. No line is ever removed.
- A request's first line keeps its first note, and a line that changes the note keeps the words from before and after.
- Once a request is approved or withdrawn, only its history can change.
- Nobody makes or changes a request past the limit on its history, or on their own work in a day.

Labels and shelves:
- Only a sorting lead records that a move's labels were moved, once, after the approval. They can't do so more than three days before it starts, or ahead of a move that was approved earlier on either round.
- Only a sorting lead records that a shelf was fitted or taken off, in their own name. No record is ever changed or removed.
- A frame never has more than ten shelves, or fewer than it began with.
- A shelf isn't taken off if the round needs it today or after an approved move, or if labels that move onto it or off it haven't been recorded.
- Nobody takes off a shelf past the limit on their records in a day.

Two rules about accounts are proved too. Only an admin changes anyone's job or enables an account. Anyone else can disable an account, or withdraw its invitation, only if it's a carrier's and isn't disabled.

### Proved of single functions
Here, the code around each function is only tested.

| Proved | Only tested |
|-|-|
| A request that touches only other rounds is hidden from a carrier. It's never in their list, and opening it or acting on it is refused as if it didn't exist. Their own requests show no sign of it before it's approved, nor of whether its labels have been recorded. A carrier is never given the supervisor's warning. | That nothing else gives it away, such as the rest of their list, the addresses shown as held, a refused proposal or a new request's number. Once it's approved, its result shows in the rounds' walks, and so in other requests' figures and dates. |
| The checks let fair work through. A move that can be made and overlaps no other passes the check of its addresses and date. Whoever is next has permission to sign it or send it back, unless they made it or have already signed. A sorting lead may record its labels from three days before, once the earlier moves' are recorded. | That the whole call then succeeds, and saves the addresses, date and place that were sent. Also the days and moves that a refusal or the instructions name, and what's under "Waiting for you". |
| The check for an out-of-date screen refuses a decision if the request has changed since it was shown. | That each decision makes that check, and is also refused if another move has changed the figures. |
| Recording a shelf adds it to its frame, and taking one off removes just that one. Sending either twice in a row does it once. Neither changes a request or a walk. A sorting lead who's within the day's limit can always take off an empty, added shelf at the bottom. | That a sorting lead can fit the next shelf, that no other frame changes, that the screen offers the right one, and the reasons that it gives. A shelf is known only by its letter, so a late confirmation can take off one that has since been fitted again. |
| A fitting or a removal leaves every earlier day, and every approved request, with the shelves that it had. From a removal's day on, the frame is one shelf lower. | That a later approval leaves them alone too, that a fitting shows from its day, and that the screens draw those shelves and list the records. |
| The label instructions work, if both frames start in their old walking order. Each label is where they say and goes into an empty slot, and both frames end in the new order. | That the screen starts from the right walks, how it lists the steps and names the slots, and that it gives new houses' labels as ones to write. Nothing can check that the labels were really moved. |

### What the proofs assume
- Stet's store and sign-in work, and a call that's refused or panics saves nothing.
- Each account is a different person. A supervisor who invites a second address of their own can give it any name and any round, and then sign as that round's carrier too.
- The server's clock is right. Setting it back can leave a stretch in two unfinished moves.
- Requests that an earlier release saved are sound, since they aren't checked again. Saved rounds are checked: a new release won't start if an address isn't on exactly one, or one is empty or overfills its frame.

### Only tested
`stet test --thorough --scripts` tests the rest:
- The office's date, whether a reason has anything to read, the sizes of the limits, and counting someone's work in a day.
- The walking times, which place is quickest, where new houses stand, the figures, and showing a day's rounds.
- That a form sends the round and stretch that it shows.
- Which notes the history quotes, and who is named as having signed before the note was changed.
- Which requests the supervisor is warned of, that a disabled person can't be invited again, and what the People screen offers.
- Races, lost replies and crashes.

src/fortnight.tests compares two weeks of random work with a plain model, down to each refusal, warning, history, shelf and walking order. src/screens/receiver.tests changes the rounds at random under an open form, which has to keep its receiving round. It and src/screens/changing.tests also make random choices on the forms, which have to save what they show. share/handover.tests compares the quickest place with walking every place that could be chosen, and src/notes.tests reads back the note as each signer saw it.

src/access.tests calls the server's routes as people who shouldn't be able to use them. It prints "not tested" for what it can't try, so it runs twice with different set-ups, and each run reaches most of what the other misses. Both try confirming and approving as a carrier, and a plain test tries those as every carrier. Other tests cover who may choose from a round's addresses or ask for new houses, a supervisor who has left, and that no refusal has an email address in it. Nothing tests whether choosing a new password reveals a request, though that call reads none and replies with nothing.

## Putting it online
Stet's pages are experimental, and `stet doc KNOWN.pages` lists their known bugs.

For a hosting service, run `stet release --verify --target x86_64-linux-gnu` and then `stet deploy docker`, which adds a Dockerfile and out/backup. Ship everything in out/, and give it these settings. `stet doc DEPLOY BACKUPS` has the rest.
- HOST=0.0.0.0 serves other machines, and PORT is 8080 by default. HOSTS lists the names that people call it by, separated by commas, such as notes.example.com or a router's nas.lan or nas.fritz.box. The server refuses any other, apart from an address or a local name such as localhost.
- STET_BEHIND_PROXY=https says that a proxy in front of it handles TLS. With no proxy, as on a local network, set it to `none`. Passwords and cookies then travel unencrypted.
- DATA is the folder that it saves in, which has to be on a disk that lasts. After the first start, set DATA_THERE=1, so that it won't start empty if that disk is missing. Back it up with `out/backup --from FOLDER --to NEW_FOLDER`, and never with cp.
- ADMIN_EMAIL and ADMIN_PASSWORD add an admin. Use an address that's yours, since its mail can reset the password. If no admin can sign in, a new address adds another. Any admin can demote or disable the others.
- SMTP is the mail relay's HOST:PORT, and SMTP_LOGIN is user:password@HOST if it needs a login. MAIL_FROM is the sender's address, and SITE_URL is where a mail's links lead.

Once this release has saved a request or a shelf's record, an earlier release may not start on the data. So take a backup before you upgrade.

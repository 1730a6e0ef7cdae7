# Round Book

A delivery office's web app for passing a stretch of street from one postal round to another. A carrier selects the addresses and a start date. The request draws both rounds' walking times and sorting frames, before and after, as numbered figures. The receiving carrier, the sorting lead and the supervisor sign in turn, and approval issues instructions for moving the slot labels. An admin brings new houses onto a round by the same three signatures, and the sorting lead records the shelves that are fitted to make room, and the empty ones that are taken off. [NOTES.md](NOTES.md) has the rules.

## Starting it
It's written in Stet, and its tests and `--watch` need Node 22.15 or later.

    ADMIN_EMAIL=you@example.com ADMIN_PASSWORD='choose one' stet run --watch

Open http://127.0.0.1:8081, sign in, and load the sample staff on the People screen, with a password of your choice. Then follow a move through the office:

| Sign in as | Who | Try |
|-|-|-|
| priya@example.com | Round 2's carrier, 8 minutes over target | Hand over Mill Lane. Russet Row won't fit Tom's frame until it has another shelf |
| tom@example.com | Round 3's carrier | Choose where it fits |
| lena@example.com | The sorting lead | Confirm the frame, and move the labels from three days before the start. Record a shelf on a round's screen, and take it off again |
| sam@example.com | The supervisor | See what it would block, and approve it or send it back |
| owen@ or marta@example.com | The other carriers | See that the request is hidden |
| you@example.com | The admin | Add new houses on Water Lane |

A real office invites its people instead. The town of Alderwick, its four rounds and the time estimates are made up, and are fixed in share/, with no screen to edit them. Only houses and shelves can be added, and only an added shelf can be taken off.

## The code
- share/ has what both sides work out: the town, walking times, frames and label instructions.
- src/ is the server. Start with move.stet, state.stet and access.stet. A request for new houses is a `Move` whose `from` is none.
- site/src/ is the page, and src/screens/ has its tests.

The page uses Stet's look, data tables, zoomable picture, dialogs, menus, toasts and icons. The supervisor's warning is a few lines in a narrow panel, so it's a plain list and not a data table, as is the list of a frame's fittings and removals, which is always read oldest first. The page leaves out extra/sortable, since the receiving carrier places one stretch and may not reorder the rest, and the combobox, since the town has only 26 streets and a round's doors are listed in walking order.

## What's proved, and what's tested
`stet prove --thorough` proves that no call to the server can do any of these. Each is also checked before a change is saved. A request for new houses counts as a move here.
- Leave an address on two rounds or on none, on any day, or leave a round empty or too big for the frame that it has that day.
- Put a new house on a round before its start date, or leave it on any number of rounds but one from then on.
- Ask for or approve a new house whose number is an original address or has already been approved, or add one other than by approving a request for it.
- Make or change a request for a round that the caller doesn't walk, or ask for an address that isn't that round's.
- Ask for new houses as anyone but an admin, or change that request as anyone but its author, while an admin.
- Save a new or changed stretch that overlaps another unfinished move.
- Keep a signature when the addresses or the date change or the request is sent back, or clear one for any other reason.
- Add a signature out of turn, in another's name, to the signer's own request, or to one that already has theirs.
- Confirm or approve a stretch that the frame has no room for.
- Send a request back out of turn or without a reason, or withdraw one as anyone but the giving carrier or a supervisor, or for new houses, an admin or a supervisor.
- Record that the labels were moved as anyone but a sorting lead, before the approval, or twice.
- Record them more than three days before the move starts, or while a move that was approved before it on either round hasn't had its own recorded.
- Change a request without adding one line to its history that says who did what, and when.
- Reopen an approved or withdrawn request or alter anything but its history, or take anything out of a history.
- Approve a move without passing every address of its stretch to the receiving round from its start date, at the chosen place and in the chosen direction, with the rest of its rounds' walks left in order.
- Change a round's addresses other than by approving a move that starts after today.
- Make or change a request past the limits on its history and on one person's work in a day. Counting that day's work is only tested.
- Record that a shelf was fitted or taken off as anyone but a sorting lead or in another's name, or alter or remove such a record.
- Add an eleventh shelf, or leave a frame with fewer than it began with, on any day.
- Take off a shelf that the round needs today or after an approved move, or that a move's unrecorded labels go onto or come off.
- Take off a shelf past the limit on one person's records in a day. Counting those is only tested.
- Give out a round as anyone but a supervisor or an admin.

It also proves that only an admin changes anyone's job or enables an account, and that anyone else can disable, or withdraw the invitation of, only a carrier who isn't disabled. That a disabled address can't be invited again, and what the People screen offers, are only tested.

These are proved of single functions:

| Proved | Only tested |
|-|-|
| Asking for a request's sheet, or for leave to act on one, gets a carrier the same reply or refusal whether or not there's a request that isn't approved and touches only other rounds. Nor does a sheet show whether such a request's labels have been recorded, or give a carrier the supervisor's warning. Their list never includes a request that touches only other rounds, at any stage. | That nothing else gives it away, such as the rest of that list, the addresses shown as held, a refused proposal or a new request's number. An approved one shows in the rounds' walks, and so in other requests' figures and dates. |
| The check of addresses and dates lets through a move that can be made and overlaps no other, and whoever is next is allowed to sign it or send it back. | That the whole call then succeeds, and saves what was asked for. |
| The check of a move's labels lets a sorting lead through on any day from three days before, once the earlier moves' are recorded. | The first day and the moves that a refusal or the instructions name, and what's under "Waiting for you". |
| A decision's check of its screen refuses it if the request's history has grown since. | That each decision makes that check, and is refused if another move has changed the figures. |
| Recording a shelf adds it once, and taking one off removes it once and no other, however often either is sent. Neither changes a request or a walk. A sorting lead who's within the day's limit isn't refused an empty, added shelf at the bottom. | That the screen offers the right shelf and sends the one that it asked about, and the reasons that it gives. |
| A fitting or a removal leaves every earlier day, and every approved request, with the shelves that it had. From a removal's day on, the frame is one shelf lower. | That a later approval leaves them alone too, that a fitting shows from its day, and that the screens draw those shelves and list the records. |
| For a move between two walks that repeat no address, each label is where the instructions say and goes into an empty slot, and both frames end in the new walking order. | That the screen starts from the right walks, how it names the slots, and that it lists new houses' labels as ones to write. Nothing can check that labels which were recorded were really moved. |

The proofs trust Stet's store and sign-in, and that a refused call saves nothing. They take each account to be a different person, and today to be what the server's clock says, so setting it back can leave a stretch in two unfinished moves. They don't cover a call that panics, which saves nothing either. A release refuses to start on saved rounds that break the first rule above, but it doesn't recheck old requests.

The rest is only tested, by `stet test --thorough --scripts`: working out the office's date, telling whether a reason has anything to read, showing a day's rounds, the walking times, where new houses stand and that none hides another on the map, the figures, the requests that the supervisor is warned of, and what happens with races, lost replies and crashes. Nothing about the page's screens is proved. src/fortnight.tests compares two weeks of random work with a plain model, down to each refusal, warning, history, shelf and walking order. src/screens/receiver.tests changes the rounds at random under an open form, which has to keep its receiving round.

The generated tests in src/access.tests print some "not tested" notes. Its two runs of the access test each reach most of the routes that the other gives up on, though not with every round and street. Both try confirming and approving as a carrier, and a plain test tries those as every carrier too. Scenes cover each round's choices, who may ask for new houses, and a supervisor who has left. The fortnight checks that no refusal has an email address in it. Nothing tests whether reset/set_password reveals a request, though it reads none and replies with nothing.

## Putting it online
Stet's pages are experimental, and `stet doc KNOWN.pages` lists their known bugs.

For a hosting service, run `stet release --verify --target x86_64-linux-gnu` and then `stet deploy docker`, which adds a Dockerfile and out/backup. Ship everything in out/, and give it these settings. `stet doc DEPLOY BACKUPS` has the rest.
- HOST=0.0.0.0 serves other machines, and PORT is 8080 by default. HOSTS lists the names that people call it by, separated by commas, such as notes.example.com or a router's nas.lan or nas.fritz.box. The server refuses any other, apart from an address or a local name such as localhost.
- STET_BEHIND_PROXY=https says that a proxy in front of it handles TLS. With no proxy, as on a local network, set it to `none`. Passwords and cookies then travel unencrypted.
- DATA is the folder that it saves in, which has to be on a disk that lasts. After the first start, set DATA_THERE=1, so that it won't start empty if that disk is missing. Back it up with `out/backup --from FOLDER --to NEW_FOLDER`, and never with cp.
- ADMIN_EMAIL and ADMIN_PASSWORD add an admin. Use an address that's yours, since its mail can reset the password. If no admin can sign in, a new address adds another. Any admin can demote or disable the others.
- SMTP is the mail relay's HOST:PORT, and SMTP_LOGIN is user:password@HOST if it needs a login. MAIL_FROM is the sender's address, and SITE_URL is where a mail's links lead.

Once this release has saved a shelf's fitting or removal, an earlier release won't start on the data. Nor will one from before new houses, once a request for those has been saved. So take a backup before you upgrade.

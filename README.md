# Round Book

Round Book is a web app for a delivery office, which uses it to pass a stretch of street from one postal round to another. A carrier chooses the addresses and a start date, and the request draws both rounds' walking times and sorting frames, before and after. The receiving carrier, the sorting lead and the supervisor sign in turn. The last signature issues the instructions for moving the slot labels.

An admin can add new houses to a round by the same three signatures, and the sorting lead records the shelves that are fitted to a frame or taken off it. The town of Alderwick, its four rounds and the time estimates are made up. [NOTES.md](NOTES.md) has the rules.

## Trying it
It's written in Stet, and its tests and `--watch` need Node 22.15 or later. Start it from this folder:

    ADMIN_EMAIL=you@example.com ADMIN_PASSWORD='choose one' stet run --watch

Then open http://127.0.0.1:8081, and take Mill Lane from Round 2 to Round 3. Sign out between the steps, with the button at the top right.

1. Sign in as `you@example.com`, with the password `choose one`. Press "Add the staff", enter `sample staff` as their password, and press "Load the sample staff". Everyone below signs in with that password.
2. Sign in as `priya@example.com`, whose round is 8 minutes over target. Press "Hand over a stretch", and choose Mill Lane. Enter tomorrow as the start date, and press "Send to Tom Okafor".
3. Sign in as `tom@example.com`, and open the request that's waiting for you. Choose the place that's marked "Quickest", which adds 26 minutes, and press "Agree and sign".
4. Sign in as `lena@example.com`, the sorting lead, and open the request. It leaves 2 slots spare in Tom's frame. Press "Confirm and sign".
5. Sign in as `sam@example.com`, the supervisor, and open the request. Press "Approve and sign", and then "Label instructions".

The instructions open a gap in Tom's frame, and then say "Move 12 labels from Round 2's G9–H8 to Round 3's B3–C2." The other carriers, `owen@example.com` and `marta@example.com`, can't see the request.

The app saves everything in the folder data/, so stop it and delete that to start again. The sample staff can be loaded only once, while no round has a carrier. A real office invites its people instead, and nobody can join without an invitation.

## The code
- share/ has what both the server and the page work out: the town, walking times, frames and label instructions.
- src/ is the server. Start with move.stet, state.stet and access.stet. The rules that every change has to pass are in src/rules/.
- site/src/ is the page. Start with effect.stet, which works out what the figures draw.
- src/screens/ has the page's tests, and src/helpers/ has what the tests share.

The page uses Stet's look, data tables, zoomable picture, dialogs, menus, toasts and icons. The supervisor's warning and a frame's list of shelves are a few lines in a fixed order, so they aren't data tables. It leaves out extra/sortable, since the receiving carrier may not reorder the rest of the walk, and the combobox, since the town has only 26 streets and a round's doors are listed in walking order.

## What's proved
`stet prove --thorough` proves that no call to the server can break these rules. A request for new houses counts as a move.

- **Rounds.** On any day, every address is on exactly one round, and no round is empty or too big for its frame. A round's addresses change only by an approved move, which starts on a later day and puts the whole stretch where the receiving carrier chose. A house is added only once.
- **Requests.** Only the right person makes, changes, sends back or withdraws a request, and its stretch never overlaps another unfinished move when it's asked for.
- **Signatures.** Nobody signs out of turn, twice, in another's name or for their own request. Nobody confirms or approves a stretch that the frame has no room for. New addresses, a new date or sending back clears the signatures, and nothing else does.
- **History.** Each change adds one line, which says who did what, and keeps the words of a changed note. No line is removed, and an approval or a withdrawal is final. Nobody makes or changes a request past the limit on its history or on their day's work.
- **Labels and shelves.** Only a sorting lead records them. Labels are recorded once, in order, and at most three days early. Only an empty, added shelf is taken off, and a frame never has more than ten.
- **Staff.** Only a supervisor or an admin gives out a round, and only an admin changes a job or enables an account. Anyone else can shut out only a carrier.

These are proved of single functions, and the code around them is only tested:

- A request that touches only other rounds is never in a carrier's list, and opening it or acting on it is refused as if it didn't exist. That nothing else gives it away is only tested.
- The checks of permission, addresses and dates let fair work through. That the whole call then succeeds, and saves what was sent, is only tested.
- The check for an out-of-date screen refuses a decision on a request that has changed. That each decision makes the check, and notices changed figures too, is only tested.
- A call to fit or take off a shelf changes its frame by just that shelf, and leaves earlier days and approved requests with the shelves that they had.
- Following the label instructions leaves the frames in the new walking order, if they began in the old one. That the screen starts from the right walks, and names the right slots, is only tested.

The proofs assume that Stet's store and sign-in work, that each account is a different person, and that the server's clock is right. They also assume that the requests which an earlier release saved are sound. Saved rounds are checked when a new release starts.

## What's only tested
Nothing about the screens is proved, so a figure could be wrong, or a form could send something that its user didn't choose. `stet test --thorough --scripts` tests them, along with:

- the walking times, the quickest place, and the office's date;
- the words of refusals and warnings, and which notes the history quotes;
- the sizes of the limits, and counting someone's work in a day;
- races, lost replies and crashes.

src/fortnight.tests compares two weeks of random work with a plain model of the office. src/access.tests calls the server as people who shouldn't be able to. It prints "Not tested" for what it can't try, and its second set-up and its plain tests cover most of that. Nothing tests whether choosing a new password reveals a request, though that call reads none.

## Known limits
These bugs are in the page:

- On a slow line, a date that's typed into "As on" can get the wrong year.
- Searching the street index for a round, such as "Round 3", finds nothing.
- One callout can hide another on a map, and two can share one line on a frame.

These are gaps in the design:

- A supervisor can invite a second address of their own under any name, give it a round, and sign as that round's carrier too.
- An approval can't be undone, and one for a late date holds up its rounds for as much as 90 days. Once a move has started, a new request can hand the stretch back.
- A move takes effect on its date even if its labels haven't been moved, and only the sorting lead is prompted.
- One press records that the labels were moved. It asks nothing, and can't be undone.
- A shelf is known only by its letter, so an old question in a hidden tab can take off one that has since been fitted again.
- Putting a fast clock right can leave a stretch in two unfinished moves, or a shelf drawn after it was taken off.
- A round's carrier ignores "As on". A new one takes over at once, and is shown on earlier days and old requests too.
- A request whose date has passed is still "Waiting for you" to its next signer, who can't sign it.
- No screen edits the town or the rounds as they began, which are fixed in share/.

## Putting it online
Stet's pages are experimental. For a hosting service, run `stet release --verify --target x86_64-linux-gnu` and then `stet deploy docker`, which adds a Dockerfile and out/backup. Ship everything in out/, and give it these settings:

- HOST=0.0.0.0 serves other machines, and PORT is 8080 by default. HOSTS lists the names that people call it by, separated by commas, such as notes.example.com or a router's nas.lan or nas.fritz.box. The server refuses any other, apart from an address or a local name such as localhost.
- STET_BEHIND_PROXY=https says that a proxy in front of it handles TLS. With no proxy, as on a local network, set it to `none`. Passwords and cookies then travel unencrypted.
- DATA is the folder that it saves in, which has to be on a disk that lasts. After the first start, set DATA_THERE=1, so that it won't start empty if that disk is missing. Back it up with `out/backup --from FOLDER --to NEW_FOLDER`, and never with cp.
- ADMIN_EMAIL and ADMIN_PASSWORD add an admin. Use an address that's yours, since its mail can reset the password. If no admin can sign in, a new address adds another. Any admin can demote or disable the others.
- SMTP is the mail relay's HOST:PORT, and SMTP_LOGIN is user:password@HOST if it needs a login. MAIL_FROM is the sender's address, and SITE_URL is where a mail's links lead.

An earlier release may not start on data that a later one has saved, so take a backup before you upgrade.

# Somebody Writes Back

A class board for children on remote outback stations. They share news from home, with a drawing if they like. Before posting again, a child writes back to one of three posts, which the app picks from the classmates who have been hearing least. The teacher can hide an unkind reply, and has a private ranking and a diagram of who writes to whom. One server is one class. [NOTES.md](NOTES.md) has the rules.

## Starting it
    ADMIN_EMAIL=teacher ADMIN_PASSWORD='choose your own' stet run --watch

Open http://127.0.0.1:8081, and sign in with that username and password. Under **Class**, change your name and add each child. Each gets a welcome code, which you read out or send home, and chooses their own password with it. The app sends no mail. A child who forgets their password gets a new code from you, so **a teacher could sign in as a child.**

`stet prove` checks the proofs, and `stet test --scripts` runs the tests. Those need Node 22.15 or later, Chromium and Python 3.

## What's proved
These hold for any history of posts and replies (src/steering.stet and src/promises.stet):
- A child has to write back exactly when they've posted before, have no reply to spare, and have a classmate's post left to answer. A reply is only to spare if it was to an offered post, isn't hidden, isn't to themselves, and hasn't been used for a post.
- A hidden reply, or a reply to oneself, makes no difference to whether anyone may post.
- A child is offered three posts that they can answer, or as many as there are. No classmate is left out for one who has had more replies in 14 days, or as many and a reply from this child, apart from the one post that the child has already opened.

These hold for every mutation, and are also checked on every save (src/rules.stet):
- No post is saved while its author has to write back, and that's the only reason that `board.share` refuses one.
- A reply is recorded as being to an offered post exactly when it was.
- Only a teacher hides something, shows it again, closes a report, or changes the class list.
- Nobody writes in someone else's name, and no post or reply is edited or deleted.

Saved words can only be read through src/access.stet. That gives a hidden post, a hidden reply, a teacher's note or a report only to a teacher, or to the child whose it is.

The proofs take Stet's store on trust.

## What's only tested
- That the server builds the history correctly from its tables, and sends the child the offers that it worked out. src/term.tests compares that with a plain model over random terms.
- That the three posts differ, how ties are broken, and that an opened post stays on offer.
- That only teachers get the ranking, the diagram and the class list, and that their figures are right.
- That no count or refusal gives away hidden words, or who reported a reply.
- Signing in, the mailbag, races, lost replies, crashes, and everything that the page shows.
- A year's use by 30 children, in test/full_year.py. Working out a turn reads the whole history, which then takes a few milliseconds.

Being offered a post does hint that its author has heard less, and replies can be read by the whole class.

## The code
- src/ is the server. Start at steering.stet, which decides whose turn it is, and state.stet, which has the tables.
- site/src/ is the page, with a file for each screen. share/ has what both sides use.
- src/busy_class.tests fills a class with sample news, for taking screenshots.

The page uses Stet's look, data table, zoomable frame, dialogs, menus, tabs, toasts, avatars and icons. It leaves out `uploads`, because a photo can carry a child's location and this toolchain has nothing to strip that. Children draw instead. The class list is a plain list, since it has nothing to sort or compare.

## Putting it online
Stet's pages are experimental, and `stet doc KNOWN.pages` lists their known bugs.

For a hosting service, run `stet release --verify --target x86_64-linux-gnu` and then `stet deploy docker`, which adds a Dockerfile and out/backup. Ship everything in out/, and give it these settings. `stet doc DEPLOY BACKUPS` has the rest.
- HOST=0.0.0.0 serves other machines, and PORT is 8080 by default. HOSTS lists the names that people call it by, separated by commas, such as notes.example.com or a router's nas.lan or nas.fritz.box. The server refuses any other, apart from an address or a local name such as localhost.
- STET_BEHIND_PROXY=https says that a proxy in front of it handles TLS. With no proxy, as on a local network, set it to `none`. Passwords and cookies then travel unencrypted.
- DATA is the folder that it saves in, which has to be on a disk that lasts. After the first start, set DATA_THERE=1, so that it won't start empty if that disk is missing. Back it up with `out/backup --from FOLDER --to NEW_FOLDER`, and never with cp.
- ADMIN_EMAIL and ADMIN_PASSWORD add a teacher. The first is their username, and needn't be an address. If no teacher can sign in, a new username adds another. Teachers can mark each other as having left, but can't reset each other's passwords.

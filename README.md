# Somebody Writes Back

This is a class board for children on remote outback stations, who rarely meet. They share news from home, with a drawing if they like. Before posting again, a child writes back to one of three posts that the app offers, which come from the classmates who have had the fewest replies lately, meaning in the last 14 days. One server is one class.

A reply is a letter, which only its writer, the post's author and the teachers read. It comes to the author's *mailbag*. The author can respond with an *addition* under their own post, and can *quote* the reply there, which shows it to nobody new. The whole class reads additions, and the replies under a teacher's post.

A classmate who has no news up can be reached too. The app offers a *card* to say *g'day* to them, with a letter that needs no post, and the two can then *answer* each other by turns. The offered post or card that a child opened last is their *pick*, and stays on offer while they write.

A child can *report* an unkind reply, and a teacher can hide it. Teachers also have a private ranking of who has heard least, and a diagram of who writes to whom. [NOTES.md](NOTES.md) has the exact rules.

## Trying it
Start the server from this folder. It saves the class in data/.

    ADMIN_EMAIL=teacher ADMIN_PASSWORD='choose your own' stet run --watch

1. Open http://127.0.0.1:8081, and sign in as `teacher` with the password `choose your own`.
2. Go to **Class**, and press **Add someone**. Enter the name `Ana` and the username `ana`, and press **Add**. Write down her welcome code, and press **Done**. Add `Ben` as `ben` in the same way, and sign out with the button at the top right.
3. Follow **I have a welcome code**. Enter Ana's code and the password `red dirt emu`. Press **Save my password** and then **Sign in with it**, and sign in as `ana`.
4. A child's first post is free. Press **Share some news**, type `We have a new foal.`, and press **Put it on the board**. Sign out.
5. Do steps 3 and 4 as Ben, with the news `The dam is full.`, but stay signed in. His board now asks "Who will you write back to?", and he can't post.
6. Press **Write back to Ana**, type `What's her name?`, and press **Send**. The page says "You wrote back, so it's your turn!".
7. Press **Share some news**, type `It rained again.`, and press **Put it on the board**. Ben's second post is now at the top.

Ana will find Ben's letter in her **Mailbag**. The teacher can read it or hide it under **Replies**, and sees an arrow from Ben to Ana under **Connections**.

In a real class, choose a password of your own, and change your name under **Class**. The app sends no mail, so read each code out or send it home. A code works once, within a week.

## What a teacher should know
- A child who forgets their password gets a new code from you, so **a teacher could sign in as a child.**
- Marking a teacher as having left stops every unused code, so give a new one to each person who still needs a password. **Passwords that are already chosen still work, and nobody can tell who chose one.** A teacher who used someone's code before leaving can still sign in as that person. If you suspect that, give the child a new code, or mark the other teacher's account as having left too.
- **An upgrade stops no codes.** A teacher who was marked as having left under a release that didn't yet stop them may still have one that works. The last section says what to do.
- A teacher leaves a report of their own words to another teacher. But **one who first changes the class list can close it,** by marking the others as having left or by adding a second account.
- A reply counts until it's hidden. So an unkind one can let its writer post in the meantime, and that post stays up.
- Being offered a post or a card hints that its classmate has heard less, and a card that goes hints that they've heard from someone. If only two classmates have posts to reply to, the one who is favored may be offered twice.
- An addition is for the class, so it may mention a private letter. A child can also type words that read like a quote, though the page doesn't draw those as one.

## What's proved
`stet prove` shows that the server keeps these promises for every input.

**Turns.** A child has to write back exactly when they've posted before, haven't earned another post, and have a classmate's post left to reply to. Only then is a post refused. A reply to an offered post earns one post, and so does a g'day from a child who has to write back. Nothing else does, and nor does a reply that's hidden or to oneself. A draft that's sent again unchanged doesn't go up twice.

**Offers and cards.** A child is offered three posts that they can reply to, or as many as there are, from different classmates where that's possible. Apart from the child's pick, these favor the classmates with the fewest replies lately, and then those whom the child has never written to. One child's replies to one post count as one in that. A card that isn't their pick is chosen in the same order, from the classmates with no news up. A child can say g'day only to the classmate on their card, and never twice in 14 days. A pick that's on offer never gives way to one with an earlier time of opening.

**Who reads what.** A g'day, an answer, or someone else's reply to a child's post can be read only by its writer, the one who got it and the teachers. Anything that's hidden can be read only by its writer and the teachers, and a report only by its sender and the teachers. A quote has its writer's own name and words, and a child who can't read the quoted reply gets no sign of it. Only teachers get the ranking and the diagram. A child's turn tells them nothing of other children's replies but which posts and card are offered, and the board tells them nothing at all.

**What's saved.** Nobody writes in someone else's name, and no post or reply is edited or deleted. Only a teacher hides something, closes a report or changes the class list. While that list has another teacher who hasn't left, no teacher closes a report of their own words. A g'day or an answer is answered at most once, by the one who got it. These rules are also checked on every save.

The proofs take Stet's store and sign-in on trust, and are about calls that finish, so they say nothing of a panic or of how long a call takes. They don't cover a query that's added later, which could still read the table of replies. src/promises.stet, src/access.stet, src/privacy.stet and src/rules.stet have the exact wording.

## What's only tested
`stet test --scripts` runs the tests, which need Node 22.15 or later, Chromium and Python 3.

- Everything that the page does is only tested. That includes the example above, what a form says about who will read it, keeping unsent words and their quote, and working out when a screen was opened.
- Signing in and welcome codes are only tested. So is that visitors and children can call only what's meant for them, that a teacher's account and the class list agree on their role, and that someone who has left is shut out.
- That each screen lists all that it should, with the right names and words, is only tested. So are the figures in the ranking and the diagram, how a further tie between classmates is broken, and which letters in a mailbag are new. Most of these are compared with plain models over random histories.
- That no count, order or refusal gives away a hidden or private letter is tested by playing a scene twice, with and without the secret, and comparing all that an outsider is sent.
- Which text counts as blank is tested on every character. That a shortened text never ends in half a letter, and that no request panics, are tested on random inputs.
- Races, lost answers and crashes are simulated. The gate tries only about ten orders of each race, so after a change run `stet test --for 1m` on src/races.tests and src/unsent.tests.
- test/full_year.py plays a year's use by 30 children. Working out a turn or a card reads the whole history, which then takes a few milliseconds.

## The code
The server is in src/, the page is in site/src/, and share/ has what both use. Start at src/steering.stet, which decides whose turn it is and who is on their card, and src/state.stet, which has the tables. [AGENTS.md](AGENTS.md) says what to know before you change anything.

The page uses Stet's look, data table, zoomable frame, dialogs, menus, tabs, toasts, avatars and icons. It leaves out `uploads`, because a photo can carry a child's location and this toolchain has nothing to strip that. Children draw instead. It leaves out `drafts.Autosave`, which erases a draft after six months and learns of a lost answer from a key that lasts a day, while news here must never be lost or go up twice. The reply form does without it too, since it would keep a child's private reply on a shared device after they sign out. The class list and the list of a person's g'days are plain lists, since they have nothing to sort or compare.

## Putting it online
Stet's pages are experimental, and `stet doc KNOWN.pages` lists their known bugs.

For a hosting service, run `stet release --verify --target x86_64-linux-gnu` and then `stet deploy docker`, which adds a Dockerfile and out/backup. Ship everything in out/, and give it these settings. `stet doc DEPLOY BACKUPS` has the rest.
- HOST=0.0.0.0 serves other machines, and PORT is 8080 by default. HOSTS lists the names that people call it by, separated by commas, such as notes.example.com or a router's nas.lan or nas.fritz.box. The server refuses any other, apart from an address or a local name such as localhost.
- STET_BEHIND_PROXY=https says that a proxy in front of it handles TLS. With no proxy, as on a local network, set it to `none`. Passwords and cookies then travel unencrypted.
- DATA is the folder that it saves in, which has to be on a disk that lasts. After the first start, set DATA_THERE=1, so that it won't start empty if that disk is missing. Back it up with `out/backup --from FOLDER --to NEW_FOLDER`, and never with cp.
- Take a backup before an upgrade, since an earlier release may refuse the newer data. If a teacher was marked as having left in the last week, under a release that didn't yet stop codes, give a new code to everyone who still needs a password. That stops their old one.
- ADMIN_EMAIL and ADMIN_PASSWORD add a teacher. The first is their username, and needn't be an address. If no teacher can sign in, a new username adds another. Teachers can mark each other as having left, but can't reset each other's passwords.

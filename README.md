# Somebody Writes Back

A class board for children on remote outback stations. They share news from home, with a drawing if they like. Before posting again, a child writes back to one of three posts, which the app picks from the classmates who have been hearing least. That reply is a letter, which only the two of them and the teachers read. An author who responds under their own post can quote the reply, which shows it to nobody new. A classmate who has no news up can still be reached: the app offers a card to say g'day to them, with a letter that needs no post, and the two can then answer each other by turns. The teacher can say g'day too, can hide an unkind reply, and has a private ranking and a diagram of who writes to whom. One server is one class. [NOTES.md](NOTES.md) has the rules.

A child's *pick* is the offered post or the card that they opened last. An *addition* is what an author adds under their own post, and an *answer* is a letter that follows a g'day.

## Starting it
    ADMIN_EMAIL=teacher ADMIN_PASSWORD='choose your own' stet run --watch

Open http://127.0.0.1:8081, and sign in with that username and password. Under **Class**, change your name and add each child. Each gets a welcome code, which you read out or send home, and chooses their own password with it. The app sends no mail. A child who forgets their password gets a new code from you, so **a teacher could sign in as a child.**

Marking a teacher as having left stops every unused code, so give a new one to each person who still needs a password. **Passwords that are already chosen still work, and nobody can tell who chose one.** A teacher who used someone's code before leaving can still sign in as that person. If you suspect that, give the child a new code, or mark the other teacher's account as having left too.

**An upgrade stops no codes,** so a teacher who was marked as having left under an earlier release may still have one that works. **A teacher who first changes the class list can close a report of their own words,** by marking the other teachers as having left or by adding a second account.

`stet prove` checks the proofs, and `stet test --scripts` runs the tests. Those need Node 22.15 or later, Chromium and Python 3.

## What's proved
**Whose turn it is** (src/promises.stet). It's worked out from every saved post and reply, and from the children who are in the class now.
- A child has to write back exactly when they've posted before, haven't earned another post, and have a post left to answer.
- A post is left to answer if it's a classmate's, isn't hidden, and has no unhidden reply from this child.
- Only a reply to an offered post earns a post, or a g'day that's sent while the child has to write back. Each earns one, unless it's hidden. If it's hidden after that post went up, the child has to make it up.
- A reply to oneself makes no difference to whether anyone may post, and nor does a reply once it's hidden.
- A child is offered three different posts that they have left to answer, or as many as there are, and from different classmates where that's possible. If the last thing that they opened was an offered post, it stays on offer while they can answer it.
- The other places go first to the classmates who have had the fewest replies in 14 days, and in a tie to those whom this child has never written to.
- That count has only unhidden replies from classmates. All of one child's replies to one post add at most one, and so do their letters in one conversation.
- The server sends the child just the offered posts, and the number of replies that they have left to write.
- A reply to an offered post is accepted if it has no quote, and leaves one fewer to write. After the last, the child may post.
- A post is refused only while its author has to write back. A reply is refused only if its post is hidden or doesn't exist, or its quote isn't allowed. Both are saved with the words that were sent.
- News that's sent again unchanged, under the same draft's id, doesn't go up twice. That the page keeps that id, and clears just the news that's on the board, is only tested.

**The card and g'days** (src/promises.stet, src/gdays.stet and src/conversations.stet):
- Only a child who has posted, and hasn't earned another post, has a card. A child with no post left to answer can post, whatever card they have or have opened.
- A card is never for the child themselves, someone who isn't a child in the class now, or a classmate who has had a g'day from them in 14 days. Apart from that, the card stays while it's the last thing that they opened.
- Any other card is for a classmate with no unhidden post from the last 14 days, and none that the child could be offered. Of those, it favors the same classmates as the offers do.
- The card is left out exactly when there's no such classmate, or posts are offered and that classmate has had more replies than each of their authors.
- A child's g'day is accepted, and its words saved, exactly when it's for the classmate on their card. It earns a post just if they had to write back. What they had opened is then no longer held for them.
- The server sends the child that card, with the number of replies that they'll have left after using it, and that number is right. The form's sentence about it is only tested.
- A teacher's g'day is accepted exactly when it's for a child in the class.
- An answer to a g'day, or to another answer, is accepted and saved exactly when it's from the one who got that letter, and the letter isn't hidden, has no answer yet, and is from someone who hasn't left.

**Quotes** (src/replies.stet, src/access.stet, src/promises.stet and src/privacy.stet):
- A reply with a quote is accepted exactly when it's from the author of an unhidden post, and quotes a reply to that post which is from someone else and which they can read. It's saved with that quote.
- Under a post and in a letter, the server sends a quote to just those who can read the quoted reply. It has the name that the writer has now, and their own words, cut to at most 200 characters and "…" if there are more. The cut is at the start of the letter that Stet's Unicode library finds there. That this never splits a flag, an emoji or an accent is only tested (src/cuts.tests). That the mailbag and the teachers' list pass those letters on, and how the page draws them, is only tested.
- A child who can't read the quoted reply, because it's private or hidden, is shown just what they would be if there were no quote.
- Quoting doesn't change whether anyone may post, what they've earned, the posts that they can answer, what they've opened, or the replies that they've had. That the offers, the card and the ranking then come out the same is only tested.

**Every change to the saved data** keeps these rules, which are also checked on every save (src/rules.stet):
- No post is saved while its author has to write back, and no reply is added to a hidden post.
- A reply is recorded as earning exactly when it's to an offered post, or is a g'day from a child who has to write back. An answer never is. Only a g'day or a reply to an offered post clears what a child opened.
- A post or card that's being kept on offer never gives way to one with an earlier time of opening. Working out that time is only tested.
- A child's g'day goes only to the classmate on their card, and never within 14 days of their last to that classmate, hidden or not.
- A g'day or an answer gets at most one answer, hidden or not, which goes back to its writer in the same conversation.
- Only a post's author quotes, and only a reply to that post from someone else. A child never quotes a hidden one, a g'day or an answer has no quote, and a saved quote is never swapped or taken off.
- Someone who has had a letter is never removed from the class list.
- Only a teacher hides something, shows it again, closes a report, or changes the class list. That only a teacher gives out welcome codes is only tested.
- While the class list has another teacher who hasn't left, no teacher closes a report of their own words, whether by "It's fine" or by hiding them. That the others can close it, and what the child is told before asking, are only tested.
- A draft is marked as being on the board only by its writer, as they post, and a mark is never removed.
- Nobody writes in someone else's name or under another date, and no post or reply is edited or deleted.
- Every post and reply has its words, and a teacher's note belongs to the writer of something that's hidden (src/invariants.stet). A release checks these two on the saved rows, and won't start if they're false.

**Who reads what** (src/access.stet, which is the only way to the saved words):
- A hidden post, a hidden reply and the note about one are only for their writer and the teachers.
- A reply to a child's post is only for its writer, that child and the teachers, unless that child wrote it. Nobody else gets it in a thread, can report it, or finds it among their reports.
- A g'day or an answer is only for its writer, the teachers and, unless it's hidden, the one who got it. Nobody else gets it in a conversation, or can report it.
- Any other reply under a hidden post is only for its writer, that post's author and the teachers.
- A report is only for the teachers and the child who sent it.
- Anyone in the class may read any other post or reply.

**Who has heard least** (src/connections.stet and src/privacy.stet):
- The ranking and the diagram are given to teachers, and to nobody else.
- All that a child's turn tells them about other people's replies is which posts are on offer. Their order gives nothing more away. All that their card tells them is who is on it, if anyone.
- The board, the list of classmates and a person's own name are the same whoever has written to whom. Their own reports don't depend on any reply that they can't read.

### Where the proofs stop
- They take Stet's store and sign-in on trust, and are about calls that finish. They say nothing of a panic, of how long a call takes, or of a request that's turned away before it reaches the app's code, as one with an empty reply is.
- They cover what's saved, and who may read it. That each screen lists all that it should, and gives each post, reply and card the right name and words, is only tested. The exception is the name and words that are sent in a quote.
- A teacher is anyone whose account has that rank, and a child is anyone whom the class list calls one. That the two agree, and that someone who has left is shut out, is only tested.
- Being offered a post or a card does hint that its classmate has heard less, and a card that goes hints that they've heard from someone. If only two classmates have posts to answer, the one who is favored may be offered twice. And what a child adds under their own post is for the class, so it may mention a letter. They can also type words that read like a quote, though the page doesn't draw those as one.
- Until a reply is hidden, it counts. So it can let its writer post in the meantime, and those posts stay up.
- That a child can't tell that other children's replies exist is only tested for a post's thread, a conversation, the list of a person's g'days, the mailbag and the server's answer to a change, and isn't proved for a query that's added later. The compiler stops a new export from asking for the history, but it could still read the table of replies.

## What's only tested
- The figures in the ranking and the diagram, which letters a thread or a conversation lists, how a tie between classmates is broken for the offers or the card, and that it's a classmate's newest post that's offered. src/term.tests compares those and the turns with a plain model, over random terms with leavers, quotes, opened posts and cards, children who never post, and a teacher who writes too.
- That a visitor or a child can call only what's listed for them in src/access.tests. That's what keeps the class list to teachers, and strangers out.
- That no count, order or refusal gives away hidden words, that something hidden exists, who reported a reply, that a private reply was quoted, or who got a reply, a g'day or an answer that a child can't read. Those tests play a scene in two worlds, and compare all that an outsider is sent.
- That no request panics, by a random search.
- That just the letters which someone hasn't seen are new, whatever is hidden and shown again. src/deliveries.tests compares that with a plain record, over random weeks.
- That a screen which is left open never takes the offer from a later one, over random screens and replies (src/screens.tests). The page says when it was opened, and a wrong clock is allowed for. If a device's clock is wrong and its link is slow too, that time can be out by as long as the call took.
- That the form has just the news that isn't on the board, after lost and late calls, reloads and a second tab (src/unsent.tests).
- That words and their quote stay in the reply form together, and leave it together. src/quotes.tests compares that with a plain record, over random typing, slow sends, links, reloads and closed tabs.
- That no code which was made before a teacher left works afterward. src/people.tests compares that with a plain record, over random histories of a class list.
- Which text counts as blank. src/blanks.tests tries every character.
- Signing in, welcome codes, the rest of the mailbag, races, lost replies, crashes, and everything that the page does, such as telling the server which post or card a child opened. The gate tries only about ten orders of each race, so after a change run `stet test --for 1m` on src/races.tests, src/turns.tests and src/unsent.tests, which tries hundreds or more.
- A year's use by 30 children, in test/full_year.py. Working out a turn or a card reads the whole history, which then takes a few milliseconds.

## The code
- src/ is the server. Start at steering.stet, which decides whose turn it is and who is on their card, and state.stet, which has the tables. A g'day or an answer is a row in the table of replies, and a quote is just the id of another row there.
- src/promises.stet and src/privacy.stet are only for proofs, and never run.
- site/src/ is the page, with a file for each screen. share/ has what both sides use.
- src/busy_class.tests fills a class with sample news, for taking screenshots.

The page uses Stet's look, data table, zoomable frame, dialogs, menus, tabs, toasts, avatars and icons. It leaves out `uploads`, because a photo can carry a child's location and this toolchain has nothing to strip that. Children draw instead. It leaves out `drafts.Autosave`, which erases a draft after six months and learns of a lost answer from a key that lasts a day, while news here must never be lost or go up twice. The reply form does without it too, since it would keep a child's private reply on a shared device after they sign out. The class list and the list of a person's g'days are plain lists, since they have nothing to sort or compare.

## Putting it online
Stet's pages are experimental, and `stet doc KNOWN.pages` lists their known bugs.

For a hosting service, run `stet release --verify --target x86_64-linux-gnu` and then `stet deploy docker`, which adds a Dockerfile and out/backup. Ship everything in out/, and give it these settings. `stet doc DEPLOY BACKUPS` has the rest.
- HOST=0.0.0.0 serves other machines, and PORT is 8080 by default. HOSTS lists the names that people call it by, separated by commas, such as notes.example.com or a router's nas.lan or nas.fritz.box. The server refuses any other, apart from an address or a local name such as localhost.
- STET_BEHIND_PROXY=https says that a proxy in front of it handles TLS. With no proxy, as on a local network, set it to `none`. Passwords and cookies then travel unencrypted.
- DATA is the folder that it saves in, which has to be on a disk that lasts. After the first start, set DATA_THERE=1, so that it won't start empty if that disk is missing. Back it up with `out/backup --from FOLDER --to NEW_FOLDER`, and never with cp.
- Take a backup before an upgrade, since an earlier release may refuse the newer data. If a teacher was marked as having left in the last week, under a release that didn't yet stop codes, give a new code to everyone who still needs a password. That stops their old one.
- ADMIN_EMAIL and ADMIN_PASSWORD add a teacher. The first is their username, and needn't be an address. If no teacher can sign in, a new username adds another. Teachers can mark each other as having left, but can't reset each other's passwords.

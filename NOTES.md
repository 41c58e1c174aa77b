# Notes

## Open questions about the spec
- Codes stop at the moment that a teacher is marked as having left. If that was done under an earlier
  release, should the upgrade stop them? For now it doesn't, since nothing saved says which codes are
  older than the leaving. They run out within a week, and README.md says how to stop them sooner.
- Rule 18 goes by the class list, which any teacher can change. So a teacher could mark the others as
  having left, or add a second account, and then close a report of his own words. Should that be
  stopped? For now it isn't.

## Rules that must always hold
1. Only the class gets in. Nobody joins unless a teacher adds them.
2. A child's first post is free. Before each later one, they reply to a post that the app offered,
   or say g'day to the classmate on their card.
3. A child who has no classmate's post left to answer can always post, card or no card.
4. A hidden reply never earns a post, and nor does a reply to oneself.
5. The app offers three posts, or all that there are if there are fewer. It favors classmates who
   have had the fewest replies lately, and then those this child has never written to.
6. A child is never offered their own post, a hidden one, a teacher's, one that they've answered,
   or one by someone who has left.
7. Only a teacher sees the ranking, the diagram, and who asked them to look at a reply.
8. Only a teacher hides a post or a reply, or shows it again. While it's hidden, only its writer
   and the teachers can read it, or the teacher's note about it.
9. Nobody writes in someone else's name, and what's been written is never changed or deleted.
10. A reply to a child's post is read only by its writer, that child and the teachers, and a g'day or
    an answer only by its writer, the one who got it and the teachers. Apart from which posts and card
    are offered, the app tells a child nothing of the letters between two others, not even that there
    are any.
11. One child's replies to one post never count for more than one in any figure, and nor do their
    letters in one conversation.
12. News that's sent once goes up once, and news that didn't go up is never lost.
13. A child says g'day only to the classmate on their card. No child gets two g'days from one
    classmate within 14 days, hidden or not.
14. A g'day or an answer is answered at most once, only by the one who got it, and not while it's
    hidden or its writer has left. A hidden answer uses up that once. An answer never earns a post.
15. A quote has the real writer's name and real words. Nobody can make one up or alter it.
16. Quoting never earns a post, and changes no offer, card or figure in the ranking.
17. No welcome code that was made before a teacher left works afterward.
18. While the class has another teacher, no teacher closes a report of their own words.
19. Words and their quote stay in the form together, and leave it together.

## Who may do what
| | Visitor | Child | Teacher |
|-|-|-|-|
| Sign in, or choose a password with a welcome code | yes | yes | yes |
| Read the board, and reply to any post on it | | yes | yes |
| Post | | by rules 2 to 4 | always |
| Read a reply to a child's post | | if they wrote the reply or the post | yes |
| Read what a child adds under their own post, and the replies under a teacher's | | yes | yes |
| Quote someone else's reply | | under their own post, if they can read it | under their own post |
| See a quote | | if they can read both replies | yes |
| Say g'day | | to the classmate on their card | to any child in the class |
| Read a g'day or an answer | | if they wrote it or got it | yes |
| Answer one | | by rule 14 | by rule 14 |
| Ask the teacher to look at a reply | | if they can read it | no need |
| Hide posts and replies, and read hidden ones | | | yes |
| Close a report | | | by rule 18 |
| See the ranking and the diagram | | | yes |
| Add people, rename them, give out codes, and mark them as having left | | | yes |

## Other rules that people will notice
- Marking a teacher as having left stops every unused welcome code, whoever made it, and the screen
  says so. Each is then refused as a wrong code is, even if that teacher is brought back. Passwords
  and sign-ins are left alone. Marking a child stops only that child's code.
- "Unanswered" means by this child, so a post that others have replied to can still be offered.
- "Lately" is the last 14 days.
- All of one child's replies to one post count as one, and count as lately if any that isn't hidden
  is under 14 days old. That goes for the offers, the ranking and the diagram. Each is still
  delivered, and "Last heard" and ties go by the latest.
- A teacher's reply to a child's post is as private as a classmate's. The reply form says who will
  read what's sent.
- A post, a reply or a name is refused if it has only spaces, invisible or control characters, or
  blank braille cells, and such a note counts as none. Any that's already saved stays as it is.
- A reply of "." is a reply, and the teacher may hide it.
- Replies can't be saved up. Posts are offered only while a child owes a reply, and a reply to any
  other post is welcome but earns nothing.
- A hidden reply counts as never written. It isn't in the ranking or the diagram, and the post that
  it answered can be offered to that child again. If the teacher shows it again, it counts again.
- A reply that's shown again earns its post, even if the child was offered that post again and replied
  again. That's two posts, since they did as they were asked both times. The two replies still count
  as one in every figure.
- If a reply is hidden after it has earned a post, the post stays up, and the child makes it up with
  one more reply. A post that was free when it was posted isn't made up.
- Hiding a post takes nothing from those who replied to it, and doesn't give its writer a free post.
- A hidden post takes no new replies. Each that it has can still be read by the teachers, and by the
  post's author unless it's hidden too. Its writer isn't barred from it, but has no screen that
  shows it unless it's hidden too.
- Only replies from a child who is in the class now count as hearing from someone. A teacher's
  don't, and nor do a child's own under their own post.
- The three posts come from three different classmates where that's possible, and each is that
  classmate's newest unanswered one. In a tie, whoever has gone longest without a reply goes first.
- With only two classmates to answer, the favored one may be offered twice.
- The three are shown newest first and with no reason, so their order gives no rank away.
- The card or offered post that a child opened last stays on offer until they send a g'day or reply
  to an offered post, even if the ranking changes while they write. An opened card stays if that
  classmate posts. It goes if they leave, and comes back if they're brought back.
- That goes by when each screen was opened, in any tab or on any device, and a reload opens it anew.
  A screen that comes to be offered while it's open is kept on offer too, unless one that was opened
  later is being kept.
- A post that hasn't been sent is kept on the device, picture and all, even through a sign-out. Only
  its writer is shown it.
- News that reached the board leaves the form once the link is back, even if its answer was lost. A
  draft that has been changed since it was sent is new news, and so are the same words typed afresh.
- The board shows no counts of replies, so nobody's post looks lonely.
- In the teacher's ranking, "No post to offer" marks just a child who has no unhidden post. It doesn't
  mark one whose posts everyone has answered.
- A mailbag has the replies to its owner's posts, the g'days and answers that they got, and whatever
  an author adds to a post after the owner has replied to it. It keeps them all, 50 to a page, and
  opening it counts as reading them. It also lists every reply of its owner's that's hidden.
- A reply that's shown again comes to the top of each mailbag that it belongs in, as a new letter
  with its own date. Under the post it keeps its place.
- What an author has added also leaves a child's mailbag while the post is hidden, or the child's own
  reply to it. It comes back with that as a new letter, unless they had read it.
- Telling the teacher about a reply doesn't hide it, or a child could take away another's turn.
- A child who reports a classmate's reply is told that its writer won't know who asked. About
  anything that a teacher wrote, they're told that all the teachers can see it, even the writer.
- A teacher closes a report with "It's fine", or by hiding the reply. Its writer can't, while there's
  another teacher who hasn't left, even one with no password yet. They may hide it, and the report
  stays for the others.

### G'days
- A g'day is a letter that needs no post, and it and its answers are a conversation. They never come
  to the board. Otherwise they're replies, and all that's said of replies above goes for them too.
- A child who has to write back, or is all caught up, may have one card, above any offered posts. It
  gives a classmate's name and station, and no reason.
- That classmate is in the class now, even if they have no password yet. They have no unhidden post
  under 14 days old, and no older one that this child could be offered, and they've had no g'day from
  this child under 14 days ago.
- The card goes by the same order as the offers, and in a full tie to whoever was added first. It's
  left out if posts are offered, and that classmate has had more replies lately than each of their
  authors.
- A child's g'day to anyone else is refused, always with the same message, and their words stay in
  the form.
- A g'day that's sent while the child has to write back earns as a reply to an offered post does.
  One that's sent while they're caught up earns nothing.
- The form says who will read a g'day, and whether the child can post afterward. A g'day answers no
  post, so a child who is making up a hidden reply may still owe one where a reply would have freed
  them.
- A teacher says g'day from the ranking, as often as they like. That and its answers count for
  nothing.
- Nothing tells its reader that the app suggested a g'day.
- The mailbag leads to a list of its owner's conversations, with the latest first. It has each one
  in which they can read a letter. Hiding one letter leaves the rest.
- Teachers find these letters among the replies, marked as a g'day or an answer.
- A child who has had a letter can't be removed. The teacher is told to mark them as having left.

### Quotes
- Under their own post, an author has a Quote button on each reply from someone else, unless the post
  is hidden. It puts that reply in the form, in place of any other, and keeps what they've typed.
  They can take it off again.
- Wherever unsent words come back, as after a link, Back, a reload or a closed tab, their quote comes
  with them. A quote with no words comes back after Back or a reload.
- A quote leaves the form whenever the words that were sent with it do. One that's chosen while they
  are on their way stays, for the next words.
- A quote is a line above the author's words, under the post, in the mailbag and in the teachers'
  list: `Dee wrote: “Can you ride her?”`. It has the writer's name as it is now, even if they've
  left, and the whole reply, or its first 200 letters and "…" if it's longer.
- A flag, an emoji with a skin tone or a letter with a separate accent counts as more than one of the
  200. If the cut would split one, it's left out whole, even in a quote that's already saved. The
  start of a post or a letter that's shown in the mailbag never ends in part of one either.
- It doesn't count toward the author's 1,000 letters, and their own words still can't be blank.
- Any other quote is refused, always with the same message. Nothing is saved, and their words stay in
  the form. A reply may be quoted more than once. G'days and answers have no quotes.
- The line is only for those who can read the quoted reply at the time, since its writer was told who
  would read it. The rest get the author's words with no sign of a quote, and the form says so.
- While a reply is hidden, a quote of it is marked as hidden for its writer and the teachers, and
  nobody else sees one. The author's own words stay up, and the line comes back with the reply.
- A child can't quote a hidden reply. If it's hidden while they type, the form says that it has gone,
  and they take the quote off to send. A teacher can still quote it under their own post.

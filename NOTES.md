# Notes
README.md explains the words that are used here. There's no open question about the spec.

## Rules that must always hold
1. Only the class gets in. Only a teacher adds someone, renames them, gives them a welcome code or
   marks them as having left.
2. No welcome code that was made before a teacher was marked as having left works afterward, even if
   that teacher is brought back. README.md gives the limit of this.
3. A child's first post is free. Before each later one, they reply to a post that the app offered,
   or say g'day to the classmate on their card. A teacher can always post.
4. A child who has no classmate's post left to reply to can always post, card or no card.
5. A hidden reply never earns a post, and nor does a reply to oneself or an answer. Quoting earns
   nothing either, and changes no offer, card or figure in the ranking.
6. The app offers three posts, or all that there are if there are fewer. It favors classmates who
   have had the fewest replies in the last 14 days, and then those this child has never written to.
7. A child is never offered their own post, a hidden one, a teacher's, one that they've replied to,
   or one by someone who has left. Other children's replies to a post don't rule it out.
8. One child's replies to one post count as one in the offers, the ranking and the diagram, and so do
   their letters in one conversation. The latest that isn't hidden gives the date.
9. Only a teacher sees the ranking, the diagram, and who asked them to look at a reply. The board
   shows no counts of replies, and offers and cards come with no reason.
10. Only a teacher hides a post or a reply, or shows it again. While it's hidden, only its writer
    and the teachers can read it, or the teacher's note about it.
11. Only a teacher closes a report, with "It's fine" or by hiding the reply. While the class has
    another teacher who hasn't left, even one with no password yet, no teacher closes a report of
    their own words. They may hide those words, and the report stays for the others. README.md gives
    the limit of this.
12. Nobody writes in someone else's name, and what's been written is never changed or deleted.
13. A reply to a child's post, even a teacher's, is read only by its writer, that child and the
    teachers. A g'day or an answer is read only by its writer, the one who got it and the teachers.
    Apart from which posts and card are offered, the app tells a child nothing of the letters between
    two others, not even that there are any.
14. News that's sent once goes up once, and news that didn't go up is never lost. It's kept on the
    device, picture and all, even through a sign-out, and only its writer is shown it.
15. A child says g'day only to the classmate on their card. Any other is refused, always with the
    same message, and the words stay in the form. No child gets two g'days from one classmate within
    14 days, hidden or not.
16. A g'day or an answer is answered at most once, only by the one who got it, and not while it's
    hidden or its writer has left. A hidden answer uses up that once.
17. A quote has the real writer's name and real words, and nobody can make one up or alter it. Only
    those who can read the quoted reply at the time see it. The rest get the author's words with no
    sign of a quote.
18. Words and their quote stay in the reply form together, through a link, Back, a reload or a closed
    tab, and leave it together.

## Other rules that people will notice
### Writing
- Anyone in the class can reply to any post on the board. Each form says who will read what's sent.
- A post, a reply or a name is refused if it has only spaces, invisible or control characters, or
  blank braille cells, and such a note counts as none.
- News that reached the board leaves the form once the link is back, even if its answer was lost. A
  draft that has been changed since it was sent is new news, and so are the same words typed afresh.

### Turns and offers
- Replies can't be saved up. Posts are offered only while a child owes a reply, and a reply to any
  other post earns nothing.
- Only replies from a child who is in the class now count as hearing from someone. A teacher's
  don't, and nor do a child's own under their own post.
- The three posts come from three different classmates where that's possible, and each is that
  classmate's newest that the child hasn't replied to. In a tie, whoever has gone longest without a
  reply goes first. They're shown newest first.
- A child's pick stays on offer until they send a g'day or reply to an offered post. A picked card
  stays if that classmate posts. It goes if they leave, and comes back if they're brought back.
- The pick goes by when each screen was opened, in any tab or on any device, and a reload opens it
  anew. A screen that comes to be offered while it's open becomes the pick too, unless the pick was
  opened later and is still on offer.
- In the teacher's ranking, "No post to offer" marks just a child who has no unhidden post.

### Hiding and reports
- A hidden reply counts as never written. It isn't in the ranking or the diagram, and its post can be
  offered to that child again. If it had earned a post, that stays up, and the child makes it up with
  one more reply. A post that was free when it was posted isn't made up.
- A reply that's shown again counts again, and earns its post even if the child has since been
  offered that post and replied again. That's two posts, since they did as they were asked both times.
- Hiding a post takes nothing from those who replied to it, and doesn't give its writer a free post.
- A hidden post takes no new replies. Each that it has can still be read by the teachers, and by the
  post's author unless it's hidden too. Its writer isn't barred from it, but has no screen that
  shows it unless it's hidden too.
- A child can tell the teacher about any reply that they can read. That doesn't hide it, or a child
  could take away another's turn.
- A child who reports a classmate's reply is told that its writer won't know who asked. About
  anything that a teacher wrote, they're told that all the teachers can see it, even the writer.

### The mailbag
- A mailbag has the replies to its owner's posts, the g'days and answers that they got, and an
  author's additions to a post after the owner has replied to it. It keeps them all, 50 to a page, and
  opening it counts as reading them. It also lists every reply of its owner's that's hidden.
- A reply that's shown again comes to the top of each mailbag that it belongs in, as a new letter
  with its own date.
- An addition also leaves a child's mailbag while the post is hidden, or the child's own reply to
  it. It comes back with that as a new letter, unless they had read it.
- The mailbag leads to a list of its owner's conversations, with the latest first. It has each one
  in which they can read a letter. Hiding one letter leaves the rest.

### G'days
- G'days and answers never come to the board, and teachers find them among the replies, marked as
  what they are. All that's said of replies above goes for them too.
- A child who has to write back, or is all caught up, may have one card, above any offered posts. It
  gives a classmate's name and station. Nothing tells that classmate that the app suggested them.
- That classmate is in the class now, even if they have no password yet. They have no unhidden post
  under 14 days old, and no older one that this child could be offered.
- The card goes by the same order as the offers, and in a full tie to whoever was added first. It's
  left out if posts are offered, and that classmate has had more replies lately than each of their
  authors.
- A g'day that's sent while the child is caught up earns nothing.
- The form says whether the child can post afterward. A g'day leaves just as many posts to reply to,
  so a child who is making up a hidden reply may still owe one where a reply would have freed them.
- A teacher says g'day from the ranking, to any child in the class and as often as they like. That
  and its answers count for nothing.

### Quotes
- Under their own post, an author has a Quote button on each reply from someone else, unless the post
  is hidden. It puts that reply in the form, in place of any other, and keeps what they've typed.
  They can take it off again, and can quote one reply more than once.
- Any other quote is refused, always with the same message. Nothing is saved, and their words stay in
  the form. G'days and answers have no quotes.
- A quote with no words comes back only after Back or a reload. One that's chosen while words are on
  their way stays, for the next words.
- A quote is a line above the author's words, under the post, in the mailbag and in the teachers'
  list: `Dee wrote: “Can you ride her?”`. It has the writer's name as it is now, even if they've
  left, and the whole reply, or its first 200 letters and "…" if it's longer.
- A flag, an emoji with a skin tone or a letter with a separate accent counts as more than one of the
  200. If the cut would split one, it's left out whole. The start of a post or a letter that's shown
  in the mailbag never ends in part of one either.
- A quote doesn't count toward the author's 1,000 letters, and their own words can't be blank.
- While a reply is hidden, its writer and the teachers see a quote of it marked as hidden. The
  author's own words stay up.
- A child can't quote a hidden reply. If it's hidden while they type, the form says that it has gone,
  and they take the quote off to send. A teacher can quote it under their own post.

### The class list
- A welcome code that has stopped is refused as a wrong one is. When a teacher's leaving stops the
  codes, the screen says so. Marking a child as having left stops only that child's code.
- A child who has had a letter can't be removed. The teacher is told to mark them as having left.

# Notes

## Open questions about the spec
There are none.

## Rules that must always hold
1. Only the class gets in. Nobody joins unless a teacher adds them.
2. A child's first post is free. Before each later one, they reply to a post that the app offered.
3. A child who has no classmate's post left to answer can always post.
4. A hidden reply never earns a post, and nor does a reply to oneself.
5. The app offers three posts, or all that there are if there are fewer. It favors classmates who
   have had the fewest replies lately, and then those this child has never written to.
6. A child is never offered their own post, a hidden one, a teacher's, one that they've answered,
   or one by someone who has left.
7. Only a teacher sees the ranking, the diagram, and who asked them to look at a reply.
8. Only a teacher hides a post or a reply, or shows it again. While it's hidden, only its writer
   and the teachers can read it, or the teacher's note about it.
9. Nobody writes in someone else's name, and what's been written is never changed or deleted.
10. A reply to a child's post is read only by its writer, that child and the teachers. Apart from
    which posts are offered, the app tells a child nothing of the replies between two other children,
    not even that there are any.
11. One child's replies to one post never count for more than one.
12. News that's sent once goes up once, and news that didn't go up is never lost.

## Who may do what
| | Visitor | Child | Teacher |
|-|-|-|-|
| Sign in, or choose a password with a welcome code | yes | yes | yes |
| Read the board, and reply to any post on it | | yes | yes |
| Post | | by rules 2 to 4 | always |
| Read a reply to a child's post | | if they wrote the reply or the post | yes |
| Read what a child adds under their own post, and the replies under a teacher's | | yes | yes |
| Ask the teacher to look at a reply | | if they can read it | no need |
| Hide posts and replies, and read hidden ones | | | yes |
| See the ranking and the diagram | | | yes |
| Add people, rename them, give out codes, and mark them as having left | | | yes |

## Other rules that people will notice
- "Unanswered" means by this child, so a post that others have replied to can still be offered.
- "Lately" is the last 14 days.
- All of one child's replies to one post count as one, and count as lately if any that isn't hidden
  is under 14 days old. That goes for the offers, the ranking and the diagram. Each is still
  delivered, and "Last heard" and ties go by the latest.
- A teacher's reply to a child's post is as private as a classmate's. The reply form says who will
  read what's sent.
- A post, a reply or a name is refused if it has only spaces, invisible or control characters, or
  blank braille cells, and such a note counts as none. Any that's already saved stays as it is.
- A reply of "." is a reply, and the teacher may hide it.
- Replies can't be saved up. Posts are offered only while a child owes a reply, and a reply to any
  other post is welcome but earns nothing.
- A hidden reply counts as never written. It isn't in the ranking or the diagram, and the post that
  it answered can be offered to that child again. If the teacher shows it again, it counts again.
- If a reply is hidden after it has earned a post, the post stays up, and the child makes it up with
  one more reply. A post that was free when it was posted isn't made up.
- Hiding a post takes nothing from those who replied to it, and doesn't give its writer a free post.
- A hidden post takes no new replies. Each that it has can still be read by the teachers, and by the
  post's author unless it's hidden too. Its writer isn't barred from it, but has no screen that
  shows it unless it's hidden too.
- Only replies from a child who is in the class now count as hearing from someone. A teacher's
  don't, and nor do a child's own under their own post.
- The three posts come from three different classmates where that's possible, and each is that
  classmate's newest unanswered one. In a tie, whoever has gone longest without a reply goes first.
- With only two classmates to answer, the favored one may be offered twice.
- The three are shown newest first and with no reason, so their order gives no rank away.
- The offered post that a child opened last stays on offer until they reply to an offered post,
  even if the ranking changes while they write.
- A post that hasn't been sent is kept on the device, picture and all, even through a sign-out. Only
  its writer is shown it.
- News that reached the board leaves the form once the link is back, even if its answer was lost. A
  draft that has been changed since it was sent is new news, and so are the same words typed afresh.
- The board shows no counts of replies, so nobody's post looks lonely.
- A child who has never posted can't be offered to anyone. The teacher's ranking points them out.
- A mailbag has the replies to its owner's posts, and whatever an author adds to a post after the
  owner has replied to it. It keeps them all, 50 to a page, and opening it counts as reading them.
  It also lists every reply of its owner's that's hidden.
- A reply that's shown again comes to the top of each mailbag that it belongs in, as a new letter
  with its own date. Under the post it keeps its place.
- What an author has added also leaves a child's mailbag while the post is hidden, or the child's own
  reply to it. It comes back with that as a new letter, unless they had read it.
- Telling the teacher about a reply doesn't hide it, or a child could take away another's turn.

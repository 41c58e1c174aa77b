# Reviews

## 2027-01-09, after quotes were added
I read the server, its claims and the page. I tried the page in scenes and in Chromium, behind a proxy that delayed or lost answers, and called the built server directly. That covered:
- slow and lost answers, reloads, Back, a closed tab, full storage, and two children on one device;
- strangers, odd usernames, codes and page cursors, two teachers marking each other as having left at once, and a restart after `kill -9`;
- hiding a post or a reply while someone writes to it or quotes it;
- 20 of the fullest pictures, and 3,000 of the longest replies to one post, each quoted. No query that I timed took over 60 ms.

I found no leak, no wrong turn or figure, and nothing lost once it was saved. Both bugs are in the form for quotes, and were seen in a scene and in Chromium. Each starts from the ticket's class of two, with Ana on her own post.

### Bugs
1. **Choosing a quote makes unsent words go missing, with no warning.**
   - Input: Ana types "Not yet!", and presses Quote on "Can you ride her?". She follows "Back to the board", and opens her post again. Or she closes the tab, and opens the post from the board in a new one.
   - Right: her words are back in the form, as they are after the same steps with no quote. The ticket says that Quote keeps what she has typed, and that it's otherwise "like anything that an author adds today".
   - Seen: the form is empty, and nothing on the screen mentions her words. After the link, they turn up in a notice if she happens to press that same Quote button, and not if she presses the other. A reload and the browser's Back do keep them.
2. **A quote that has been sent can stay in the form, and go out again with other words.**
   - Input: the server's answer takes 6 seconds. Ana quotes "Can you ride her?", sends "Not yet!", and follows "Back to the board" while she waits. Once it's saved, she presses the browser's Back, types "She sleeps a lot.", and sends that.
   - Right: the form has no quote, and nor does "She sleeps a lot.". The ticket says "Sending clears it from the form", and its case 2 sends those words with none.
   - Seen: "Not yet!" is under the post and gone from the form, but its quote is still in the form. Unless she notices and takes it off, "She sleeps a lot." is saved under `Dee wrote: “Can you ride her?”`, which can't be changed. A reload while she waits leaves the quote there too.

### For the owner to decide
I saw each of these. The first five are as README.md or NOTES.md describes them.
- **A child whose unkind reply is hidden can be steered straight back to the same classmate.** Ana sends Ben "You stink", and the teacher hides it. Her board then offers "Write back to Ben" again, since he counts as never having heard from her.
- **An unkind reply earns a post until it's hidden.** Ana posted before the teacher got to that reply. Her post stayed up, and she owed one more reply. SPEC.md says that a hidden reply never earns one.
- **A third child gets an author's answer without its quote.** Tom, who also replied to Ana, gets a letter that says just "Not yet!", which he may take as an answer to him. This is the open question in NOTES.md.
- **A card hints at who is lonely, and at other children's letters.** Ana's card for Banjo goes as soon as Ben says g'day to him.
- **A reply of "." earns a post.**
- **"No post to offer" misses a child whose posts everyone has answered.** In the class of two, each answers the other's only post, and 20 days pass. Neither post can be offered to anyone, but the ranking marks neither child. NOTES.md says that it points out a child who has no post to offer.
- **A reply can make its quote read like two.** Dee replies to the teacher with `40 mm.” Ana wrote: “Dee smells`. If the teacher quotes that, the class sees `Dee wrote: “40 mm.” Ana wrote: “Dee smells”`, all drawn as a real quote.
- **The cut at 200 letters can split an emoji.** A reply of 199 letters and 🇦🇺 is quoted with half of the flag.

## 2027-01-09, a second look at the same code
I looked where the review above didn't, and didn't try its two bugs again. In scenes, in Chromium and on the built server, I tried:
- what the screens promise a child, against what then happens;
- one child with two tabs or two devices, typing during a slow Send or before the script has come, and leaving the forms for g'days and answers;
- drawing off the paper and until it's full, text with markup, controls or 1,000 lines, and ten short runs of random steps;
- the ranking and the diagram for 30 children, and whether a child's open page hears anything when two others write;
- lost answers to welcome codes and passwords, the codes of people who leave, and other values of ADMIN_EMAIL;
- an upgrade from the data of 515c6aa, plain HTTP on a local network, two servers on one folder, and a store that's cut short.

Nothing saved was lost, and no child could read what isn't theirs. I couldn't try out/backup, since this machine lacks the tool that `stet deploy docker` needs.

### Bugs
I saw both in a scene and in Chromium.
1. **A child who reports a teacher's reply is promised that its writer won't be told, and he is.**
   - Input: the class has a second teacher, Mr Hall, who replies to Ana's post with "That is a silly thing to write about.". In her mailbag she presses "Tell the teacher". It says "Your teacher will read it. Mr Hall won't be told that you asked.", and she says yes.
   - Right: what she's told is true, since she decides by it. Rule 7 lets teachers see who asked, so the owner may want to change either the promise or who sees this report.
   - Seen: Mr Hall's Replies screen says "Ana asked you to look at this" above his own reply. He can press "It's fine", and the other teacher then has no report. A teacher's g'day gets the same promise, even in a class with one teacher.
2. **A post that's been left open in another tab takes the offer from the one that a child is answering, so their reply earns nothing.**
   - Input: Ana, Ben, Cal, Dee and Eve each post, in that order, and Fay is in the class too. Ana is offered Cal, Dee and Eve. She reads Ben's post, which isn't offered, and leaves it open on another device. She then presses "Write back to Eve", is told "Write back here, and then you can share your news.", and types. Fay replies to Dee, and then to Eve. Ana sends.
   - Right: she may post, as she may if the other screen was left on the board. NOTES.md says that the offered post that a child opened last stays on offer "even if the ranking changes while they write", and she opened Eve's last.
   - Seen: Eve's post stops being offered, and the line above her form changes to "You can reply here too.". Her reply is delivered, but she still has to write back. With two tabs of one browser, it happens if she glances at the old one before she sends.

### For the owner to decide
I saw each of these.
- **A teacher who has left can get back in with a code that they made earlier.** Mr Hall adds a teacher, "Ms Lee", and keeps her code. After he's marked as having left, it still works, and he reads the children's private replies as her. A code that he made for a child still works too. Codes last a week, and the class list doesn't say who made one.
- **Two replies to one post can earn two posts.** Ana's reply to Ben is hidden, so she's offered his post again and replies again. The teacher shows the first again, and she posts twice in a row, with 1 reply out. README.md says that each reply earns one, but NOTES.md says that replies can't be saved up, and rule 11 that these never count for more than one.
- **Sorting the ranking by "Last heard" puts "Never" last, either way.** With the longest silence first, Banjo, who has never heard from anyone, is below a child who heard yesterday.
- **A child isn't told that a post's author has left.** The form still says "Only Ana and the teachers will read what you send.", though Ana can't sign in.

# Reviews

## 2027-01-09, after quotes were added
I read the server, its claims and the page. I tried the page in scenes and in Chromium, behind a proxy that delayed or lost answers, and called the built server directly. That covered:
- slow and lost answers, reloads, Back, a closed tab, full storage, and two children on one device;
- strangers, odd usernames, codes and page cursors, two teachers marking each other as having left at once, and a restart after `kill -9`;
- hiding a post or a reply while someone writes to it or quotes it;
- 20 of the fullest pictures, and 3,000 of the longest replies to one post, each quoted. No query that I timed took over 60 ms.

I found no leak, no wrong turn or figure, and nothing lost once it was saved. Both bugs are in the form for quotes, and were seen in a scene and in Chromium. Each starts from the ticket's class of two, with Ana on her own post.

### Bugs
1. **Choosing a quote makes unsent words go missing, with no warning.**
   - Input: Ana types "Not yet!", and presses Quote on "Can you ride her?". She follows "Back to the board", and opens her post again. Or she closes the tab, and opens the post from the board in a new one.
   - Right: her words are back in the form, as they are after the same steps with no quote. The ticket says that Quote keeps what she has typed, and that it's otherwise "like anything that an author adds today".
   - Seen: the form is empty, and nothing on the screen mentions her words. After the link, they turn up in a notice if she happens to press that same Quote button, and not if she presses the other. A reload and the browser's Back do keep them.
2. **A quote that has been sent can stay in the form, and go out again with other words.**
   - Input: the server's answer takes 6 seconds. Ana quotes "Can you ride her?", sends "Not yet!", and follows "Back to the board" while she waits. Once it's saved, she presses the browser's Back, types "She sleeps a lot.", and sends that.
   - Right: the form has no quote, and nor does "She sleeps a lot.". The ticket says "Sending clears it from the form", and its case 2 sends those words with none.
   - Seen: "Not yet!" is under the post and gone from the form, but its quote is still in the form. Unless she notices and takes it off, "She sleeps a lot." is saved under `Dee wrote: “Can you ride her?”`, which can't be changed. A reload while she waits leaves the quote there too.

### For the owner to decide
I saw each of these. The first five are as README.md or NOTES.md describes them.
- **A child whose unkind reply is hidden can be steered straight back to the same classmate.** Ana sends Ben "You stink", and the teacher hides it. Her board then offers "Write back to Ben" again, since he counts as never having heard from her.
- **An unkind reply earns a post until it's hidden.** Ana posted before the teacher got to that reply. Her post stayed up, and she owed one more reply. SPEC.md says that a hidden reply never earns one.
- **A third child gets an author's answer without its quote.** Tom, who also replied to Ana, gets a letter that says just "Not yet!", which he may take as an answer to him. This is the open question in NOTES.md.
- **A card hints at who is lonely, and at other children's letters.** Ana's card for Banjo goes as soon as Ben says g'day to him.
- **A reply of "." earns a post.**
- **"No post to offer" misses a child whose posts everyone has answered.** In the class of two, each answers the other's only post, and 20 days pass. Neither post can be offered to anyone, but the ranking marks neither child. NOTES.md says that it points out a child who has no post to offer.
- **A reply can make its quote read like two.** Dee replies to the teacher with `40 mm.” Ana wrote: “Dee smells`. If the teacher quotes that, the class sees `Dee wrote: “40 mm.” Ana wrote: “Dee smells”`, all drawn as a real quote.
- **The cut at 200 letters can split an emoji.** A reply of 199 letters and 🇦🇺 is quoted with half of the flag.

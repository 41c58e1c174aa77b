// Which reply an author has chosen to quote. That's a hidden field of the reply form, so the page
// keeps it, puts it back and forgets it together with their words. An entry is that field's text,
// which is a reply's id or else blank.
import json
import router
import storage
import ../../src/replies { ShownReply, Thread }

// A reply has `gone` if it has been hidden from the author since they chose it.
pub type Choice = no_quote | quote(ShownReply) | gone

pub fn can_quote(thread: Thread, reply: ShownReply) -> Bool {
  thread.is_mine and not thread.post.is_hidden and reply.writer.id != thread.post.author.id
}

fn choice_of(thread: Thread, entry: Str) -> Choice {
  if entry.is_empty() { return :no_quote }
  found = thread.replies.first_where(reply => reply.id == entry and can_quote(thread, reply))
  if found is some(reply) { :quote(reply) } else { :gone }
}

// The page wouldn't keep what's entered in a busy form, so an entry that's made then waits on the
// device. Returns whether this one does.
pub fn set_aside_if_busy(post_id: Str, entry: Text) -> Bool {
  is_busy() and Storage.set(:local, waiting_key(post_id), json.encode(entry))
}

// What the author chose last, given the entry that's in the field. One that's waiting is sent to
// `on.enter`, once the form is free or is next opened.
pub helper chosen_quote(thread: Thread, in_field: Str, on.enter: Text) {
  live waiting = storage.slot(waiting_key(thread.post.id), "")

  pub live choice = if is_busy() and @waiting.found is some(entry) {
    choice_of(thread, entry)
  } else {
    choice_of(thread, in_field)
  }

  task enter_when_free {
    run while not is_busy()

    entry = copy @waiting.found else return
    await sleep(0s)  // so that the handler which sent the form ends first
    await on.enter(entry)
    _ = Storage.set(:local, waiting_key(thread.post.id), none)
  }
}

// The form is being sent, or another screen is loading to take its place.
fn is_busy() -> Bool {
  not Server.replies.send.pending.is_empty() or router.shown_url() != router.url
}

fn waiting_key(post_id: Str) -> Text { "waiting_quote/{post_id}" }

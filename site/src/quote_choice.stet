// The quote that an author has chosen is the field "quoted_id" of the form "reply", so the page
// keeps it, puts it back and forgets it together with their words. It's blank if there's no quote.
import form_state
import json
import router
import storage
import ../../src/replies

// If a press changed a var, the page would no longer put the words back. So this enters the id as
// if it were typed.
pub fn choose_quote(post_id: Str, reply_id: Text) {
  Window.focus("reply-text")
  if is_busy() and Storage.set(:local, waiting_key(post_id), json.encode(reply_id)) { return }
  await form_state.enter("reply", "quoted_id", reply_id)
}

// The page wouldn't keep what's entered in a busy form. So a quote that's chosen then waits on the
// device, until the form is free or is next opened.
pub helper waiting_quote(post_id: Str) {
  live stored = storage.slot(waiting_key(post_id), "")
  pub live reply_id = if is_busy() { @stored.found } else { none }

  task enter_when_free {
    run while not is_busy()

    id = copy @stored.found else return
    await sleep(0s)  // so that the handler which sent the form ends first
    await form_state.enter("reply", "quoted_id", id)
    _ = Storage.set(:local, waiting_key(post_id), none)
  }
}

// The form is being sent, or another screen is loading to take its place.
fn is_busy() -> Bool {
  not Server.replies.send.pending.is_empty() or router.shown_url() != router.url
}

fn waiting_key(post_id: Str) -> Text { "waiting_quote/{post_id}" }

// What's in the form for a reply, a g'day or an answer.
import icons { Icon }

// `id` is the text field's. `readers` says who will read it, and `starters` are ways to begin.
pub view LetterFields(
  id: HtmlName,
  label: Str,
  readers: Str,
  edit text: Text,
  starters: [Str] = [],
) {
  fn begin_sentence(starter: Str) {
    @text = if @text.is_blank() { Text(starter) } else { "{@text.trim()} {starter}" }
    Window.focus(id)
  }

  <label>
    {label}
    <textarea id={id} name="text" aria-describedby="{id}-readers" value={edit @text}></textarea>
  </label>
  <p id="{id}-readers" class="readers muted">{readers}</p>
  <div class="row">
    for starter in starters {
      <button type="button" class="small starter" on.click={begin_sentence(starter)}>
        "{starter.trim()}…"
      </button>
    }
    <button class="primary end"><Icon name={icons.send}/>"Send"</button>
  </div>
}

pub fn private_readers(name: Str) -> Text {
  "Only {name} and the teachers will read what you send."
}

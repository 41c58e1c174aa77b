// Writing a post.
import icons { Icon }
import json { Json }
import page
import router
import storage
import widgets/toasts
import ../../share/drawing { Drawing, Stroke }
import ../../share/topic { Topic }
import ../../src/board
import ../../src/turns
import ../../src/rows { DraftId, PostText }
import ./drawing_pad { DrawingPad }
import ./layout { Shell }
import ./postcard { TopicIcon }
import ./turn_panel { OfferedPosts }

// A post that isn't on the board yet. It's kept on the device, for its writer's account, until it's
// sent. Brothers and sisters share a device, so a sign-out doesn't erase it. `sent_as` is the id
// that it has been sent under, by which the server knows it if the answer was lost.
data Unsent {
  topic: Topic = :home,
  text: Text = "",
  drawing: List<Stroke> = [],
  sent_as: DraftId? = none,
}

Unsent is Json

// A draft that has changed since it was sent is new news.
fn Unsent.revise(edit self, make_change: pure fn(edit Unsent)) {
  before = copy self
  make_change(edit self)
  if self != before { @sent_as = none }
}

view ShareScreen() at "/share" in Shell {
  live turn = await Server.turns.mine()
  live card = await Server.turns.card()
  live shared_drafts = await Server.board.shared_drafts()
  live must_write_back = @turn is :write_back(_)
  var has_had_turn = not @must_write_back

  // If a classmate posts while a child is writing freely, the child's turn ends. Their form stays,
  // so that they can see that their work is safe.
  task remember_turn {
    run while not @must_write_back

    @has_had_turn = true
  }

  <title>"Share some news"</title>
  if @has_had_turn {
    <h1 class="reading">"Share some news"</h1>
    <PostForm must_write_back={@must_write_back} shared_drafts={@shared_drafts}/>
  } else if @turn is :write_back(offers) {
    <h1>"Before you share more news"</h1>
    <OfferedPosts offers={offers} card={@card}/>
  }
}

view PostForm(must_write_back: Bool, shared_drafts: [Text]) {
  // Earlier releases kept it in the default area.
  live earlier = storage.slot("unsent_post", Unsent {})
  live unsent = storage.slot("unsent_post", @earlier.value, area: :unsent)
  live topic = @unsent.value.topic
  live is_shared = @unsent.value.sent_as is some(id) and shared_drafts.has(id)
  var typed = @unsent.value.text
  var wants_to_draw = false

  // A named field that isn't tied to a var ignores its value once it has been typed in.
  task show_words {
    restart on @unsent.value.text

    @typed = @unsent.value.text
  }

  // This is for news whose answer never came, or came to another tab.
  task clear_shared {
    run while not send.running and @is_shared

    @unsent.set(Unsent {})
    toasts.show("The news that you sent is on the board!", kind: :success)
  }

  action send(text: PostText) {
    skip if running

    drawing = Drawing.of(@unsent.value.drawing) else panic("the pad stops when it's full")
    id = @unsent.value.sent_as else DraftId.of(page.uuid()) else panic("it's a UUID")
    @unsent.change(it => it.sent_as = id)
    _ = await Server.board.share(@topic, text, drawing, id)
    if @unsent.value.sent_as == id { @unsent.set(Unsent {}) }
    toasts.show("Your news is on the board!", kind: :success)
    router.push("/")
  }

  <form class="card" data-never-store="" on.submit={send(form)}>
    <TopicPicker
      chosen={@topic}
      on.choose={@unsent.change(draft => draft.revise(it => it.topic = value))}
    />
    <label>
      "Your news"
      <textarea
        name="text"
        placeholder={@topic.prompt}
        value={edit @typed}
        on.input={@unsent.change(draft => draft.revise(it => it.text = copy value))}
      ></textarea>
    </label>
    if @wants_to_draw or not @unsent.value.drawing.is_empty() {
      <DrawingPad
        strokes={@unsent.value.drawing}
        on.draw={@unsent.change(draft => draft.revise(it => it.drawing.push(value)))}
        on.undo={
          @wants_to_draw = true
          @unsent.change(draft => draft.revise(it => { _ = it.drawing.pop() }))
        }
      />
    } else {
      <button type="button" class="draw" on.click={@wants_to_draw = true}>
        <Icon name={icons.palette}/>"Draw a picture too"
      </button>
    }
    if must_write_back and not send.running {
      <p class="alert warning" role="status">
        <span>
          "A classmate is waiting to hear from you, so "
          <a href="/">"write back first"</a>
          ". Your news will still be here."
        </span>
      </p>
    }
    <footer>
      <button class="primary" disabled={must_write_back}>
        <Icon name={icons.send}/>"Put it on the board"
      </button>
    </footer>
  </form>
}

view TopicPicker(chosen: Topic, on.choose: Topic) {
  <div class="topics" role="group" aria-label="What's it about?">
    for topic in Topic.all {
      <button
        type="button"
        class="topic-{topic.name}"
        aria-pressed={topic == chosen}
        on.click={on.choose(topic)}
      >
        <TopicIcon topic={topic}/>
        {topic.label}
      </button>
    }
  </div>
}

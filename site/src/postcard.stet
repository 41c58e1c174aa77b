// A post, drawn as a postcard whose stamp shows its topic.
import avatar { Avatar }
import icons { Icon }
import widgets/relative_time { RelativeTime }
import ../../share/topic { Topic }
import ../../src/account { Face }
import ../../src/board { ShownPost }
import ./hide_button { HiddenNotice }
import ./picture { Picture }

// `children` are its buttons. A brief one shows only the first lines of its text.
pub view Postcard(post: ShownPost, is_brief: Bool = false, children: view()) {
  <article class="postcard card topic-{post.topic.name}" class.brief={is_brief}>
    <header>
      <Byline face={post.author}>{post.author.station}</Byline>
      <span class="stamp" role="img" aria-label={post.topic.label} title={post.topic.label}>
        <TopicIcon topic={post.topic}/>
      </span>
    </header>
    if not post.drawing.is_empty() {
      <Picture strokes={post.drawing} label="A picture by {post.author.name}"/>
    }
    <div class="message"><p class="words">{post.text}</p></div>
    if post.is_hidden { <HiddenNotice note={post.note}/> }
    <footer>
      <small class="muted"><RelativeTime at={post.posted_at} is_past={true}/></small>
      children()
    </footer>
  </article>
}

// `children` go under the name.
pub view Byline(face: Face, children: view()) {
  <div class="byline">
    <Avatar name={face.name}/>
    <div>
      <strong>{face.name}</strong>
      if face.is_teacher { <span class="badge">"Teacher"</span> }
      <small class="muted">children()</small>
    </div>
  </div>
}

pub view TopicIcon(topic: Topic) {
  match topic {
    :home => <Icon name={icons.house}/>
    :animals => <Icon name={icons.paw_print}/>
    :weather => <Icon name={icons.cloud_sun_rain}/>
    :station_work => <Icon name={icons.tractor}/>
    :adventure => <Icon name={icons.tent_tree}/>
    :made => <Icon name={icons.hammer}/>
  }
}

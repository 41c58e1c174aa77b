// Plays random terms on the real server, beside a plain model that keeps its own diary. The proofs
// start from a History, so this covers how the server fills that in and uses the answers.
import random
import server/scenarios { TestClient, wait }
import ./account { as_teacher }
import ./main { play }
import ./people { enrolled }
import ./rows
import ./turns
import ./board
import ./replies
import ./hiding

const names: List<rows.Name> = ["Ann", "Bo", "Cy", "Di", "Ed"]

data Shared { id: Text, author: Int, is_hidden: Bool = false }
data Sent { id: Text, from: Int, post: Int, day: Int, was_offered: Bool, is_hidden: Bool = false }

// A child's `tokens` go up with each reply to an offer, and down when it's used or hidden.
data Diary { posts: List<Shared> = [], sent: List<Sent> = [], tokens: List<Int>, day: Int = 0 }

fn Diary.delivered(self) -> List<Sent> {
  @sent.filter(it => not it.is_hidden and @posts[it.post].author != it.from)
}

fn Diary.unanswered(self, child: Int) -> List<Shared> {
  answered = @delivered().filter(it => it.from == child).map(it => copy @posts[it.post].id)
  @posts.filter(it => it.author != child and not it.is_hidden and not answered.has(it.id))
}

fn Diary.may_post(self, child: Int) -> Bool {
  not @posts.any(it => it.author == child) or @tokens[child] > 0 or @unanswered(child).is_empty()
}

// The lowest is favored.
fn Diary.need(self, child: Int, classmate: Int) -> (Int, Bool) {
  heard = @delivered().filter(it => @posts[it.post].author == classmate)
  (heard.count(it => @day - it.day < 14), heard.any(it => it.from == child))
}

// Returns the ids of the posts that the server offers, having checked them.
fn checked_offers(diary: Diary, child: Int, client: TestClient) -> List<Text> {
  :write_back(offers) = client.send(Server.turns.mine()) else {
    expect diary.may_post(child)
    return []
  }

  (ids, unanswered) = (offers.posts.map(it => copy it.id), diary.unanswered(child))
  offered = unanswered.filter(it => ids.has(it.id))
  expect not diary.may_post(child)
  expect ids.size == min(3, unanswered.size) and offered.size == ids.size
  for other in unanswered.filter(it => not offered.any(post => post.author == it.author)) {
    expect Set.of(offered.map(it => it.author)).size == 3
    expect offered.all(it => diary.need(child, it.author) <= diary.need(child, other.author))
  }

  ids
}

fn try_to_post(edit diary: Diary, child: Int, client: TestClient) {
  if not diary.may_post(child) {
    expect board.post(client) fails e and e.kind is :forbidden
    return
  }

  if diary.tokens[child] > 0 { diary.tokens[child] -= 1 }
  diary.posts.push(Shared { id: board.post(client), author: child })
}

fn write_back(edit diary: Diary, child: Int, client: TestClient, offered: [Text], roll: Int) {
  visible = diary.posts.filter(it => not it.is_hidden).map(it => copy it.id)
  choices = if offered.is_empty() or roll < 300 { visible[..] } else { offered }
  if choices.is_empty() { return }
  post_id = choices[roll % choices.size]
  post = diary.posts.find_where(it => it.id == post_id) else panic("it came from the diary")
  (id, was_offered) = (replies.reply(client, post_id), offered.has(post_id))
  diary.sent.push(Sent { id, from: child, post, day: diary.day, was_offered })
  if was_offered { diary.tokens[child] += 1 }
}

fn toggle_reply(edit diary: Diary, teacher: TestClient, roll: Int) {
  if diary.sent.is_empty() { return }
  at = roll % diary.sent.size
  sent = copy diary.sent[at]
  toggle(teacher, :reply(sent.id), sent.is_hidden)
  diary.sent[at].is_hidden = not sent.is_hidden
  if sent.was_offered {
    diary.tokens[sent.from] += if sent.is_hidden { 1 } else { -1 }
  }
}

fn toggle_post(edit diary: Diary, teacher: TestClient, roll: Int) {
  if diary.posts.is_empty() { return }
  edit post = diary.posts[roll % diary.posts.size]
  toggle(teacher, :post(post.id), post.is_hidden)
  post.is_hidden = not post.is_hidden
}

fn toggle(teacher: TestClient, writing: hiding.Writing, is_hidden: Bool) {
  teacher.send(
    if is_hidden { Server.hiding.show_again(writing) } else { Server.hiding.hide(writing, "") }
  )
}

test "the server agrees with the diary all through a random term" with scenarios {
  set_time_limit(5m)
  seed = each(1..=20)
  play(() => {
    (teacher, children) = (as_teacher(), names.map(name => enrolled(name)))
    var diary = Diary { tokens: List.filled(names.size, 0) }, rng = random.new(u64(seed))
    for step in 1..=100 {
      (child, roll) = (rng.below(names.size), rng.below(1_000))
      offered = checked_offers(diary, child, children[child])
      match rng.below(12) {
        0..=4 => try_to_post(edit diary, child, children[child])
        5..=8 => write_back(edit diary, child, children[child], offered, roll)
        9..=10 => toggle_reply(edit diary, teacher, roll)
        else => toggle_post(edit diary, teacher, roll)
      }

      if step % 20 == 0 {
        wait(24h * 5)
        diary.day += 5
      }
    }
  })
}

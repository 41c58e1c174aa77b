// Plays random weeks of writing, hiding and reading, beside a plain record of what each person has
// seen. It's written from NOTES.md, and shares no code with the mailbag.
import random
import test_tabs { css }
import server/scenarios { TestClient }
import ./helpers { answered, as_teacher, enrolled, post, quoting, reply, set_hidden, teachers_gday }
import ./mailbag
import ./main { play }
import ./rows

// A person is their position in `people`, and has one post, at the same position.
const teacher = 3

data Reader {
  client: TestClient,
  post_id: Text,
  is_post_hidden: Bool = false,
  seen: List<Text> = [],
}

// `to` is the author of the post, if the letter has one.
data Written {
  id: Text,
  from: Int,
  to: Int,
  has_post: Bool = true,
  is_hidden: Bool = false,
  is_answered: Bool = false,
}

data Week { people: List<Reader>, written: List<Written> = [] }

fn Week.belongs(self, letter: Written, person: Int) -> Bool {
  if letter.is_hidden or letter.from == person { return false }
  if letter.to == person { return true }
  letter.from == letter.to
    and (person == teacher or not @people[letter.to].is_post_hidden)
    and @written.any(
      it => it.has_post
        and it.from == person
        and it.to == letter.to
        and not it.is_hidden
        and it.id < letter.id
    )
}

// From the top down.
fn Week.mailbag(self, person: Int) -> List<Text> {
  @people[person].client.send(Server.mailbag.open()).letters.map(it => copy it.reply.id)
}

// Each mailbag has its letters once. Those that its owner hasn't seen are counted, and come first.
fn check_mailbags(week: Week) {
  for person, reader in week.people {
    ids = week.mailbag(person)
    expect ids.sorted() == week.written.filter(it => week.belongs(it, person)).map(it => copy it.id)
    unseen = ids.filter(id => not reader.seen.has(id))
    expect reader.client.send(Server.mailbag.unread_count()) == unseen.size
    expect ids[..unseen.size] == unseen
  }
}

// A reply's words are its position in `written`.
fn read_mailbag(edit week: Week, person: Int) {
  ids = week.mailbag(person)
  edit reader = week.people[person]
  tab = reader.client.open_tab("/mailbag")
  marked = tab.texts(css(".reply:has(.badge.primary) .words"))
  expect marked.filter_map(words => week.written[try words.to_int()].id)
    == ids.filter(id => not reader.seen.has(id))
  tab.close()
  reader.seen.extend(ids)
}

// Showing a reply that isn't hidden, as a second teacher might, changes nothing.
fn set_reply_hidden(edit week: Week, at: Int, is_hidden: Bool) {
  letter = copy week.written[at]
  set_hidden(week.people[teacher].client, :reply(letter.id), is_hidden)
  week.written[at].is_hidden = is_hidden
  if is_hidden or not letter.is_hidden { return }
  for person in 0..week.people.size {
    week.people[person].seen.retain(id => id != letter.id)
    if week.belongs(week.written[at], person) { expect week.mailbag(person)[0] == letter.id }
  }
}

// They answer a g'day or an answer if one is waiting. Otherwise a child gets a g'day from the
// teacher.
fn converse(edit week: Week, person: Int) {
  text = rows.ReplyText.of("{week.written.size}") else panic("it's a number")
  client = copy week.people[person].client
  waiting = week.written.find_where(
    it => it.to == person and not (it.has_post or it.is_hidden or it.is_answered)
  )
  if waiting is some(at) {
    week.written[at].is_answered = true
    (id, to) = (answered(client, week.written[at].id, text), week.written[at].from)
    week.written.push(Written { id, from: person, to, has_post: false })
  } else if person != teacher {
    week.written.push(Written {
      id: teachers_gday(client, text),
      from: teacher,
      to: person,
      has_post: false,
    })
  }
}

// Every other time, an author quotes the latest reply that they can, which changes no mailbag.
fn write(week: Week, from: Int, author: Int) -> Text {
  text = rows.ReplyText.of("{week.written.size}") else panic("it's a number")
  (client, post_id) = (week.people[from].client, week.people[author].post_id)
  latest = week.written.last_where(
    it => it.has_post and it.to == author and it.from != author and not it.is_hidden
  )
  if from == author and week.written.size % 2 == 0 and latest is some(quoted) {
    quoting(client, post_id, quoted.id, text)
  } else {
    reply(client, post_id, text)
  }
}

// Most of the writing is under one post, so that threads grow.
fn take_step(edit week: Week, edit rng: random.Rng) {
  (person, author) = (rng.below(4), [0, 0, 0, 1, teacher][rng.below(5)])
  post_id = copy week.people[author].post_id
  match rng.below(11) {
    0..=2 => if not week.people[author].is_post_hidden {
      from = if rng.below(3) == 0 { author } else { person }
      id = write(week, from, author)
      week.written.push(Written { id, from, to: author })
    }
    3..=6 => if not week.written.is_empty() {
      at = rng.below(week.written.size)
      set_reply_hidden(edit week, at, not week.written[at].is_hidden and rng.below(4) > 0)
    }
    7 => {
      is_hidden = not week.people[author].is_post_hidden and rng.below(4) > 0
      set_hidden(week.people[teacher].client, :post(post_id), is_hidden)
      week.people[author].is_post_hidden = is_hidden
    }
    8 => converse(edit week, person)
    else => read_mailbag(edit week, person)
  }
}

test "whatever is hidden and shown again, just the letters that someone hasn't seen are new"
    with scenarios, test_tabs {
  set_time_limit(5m)
  seed = each(1..=16)
  play(() => {
    clients = [enrolled("Mia"), enrolled("Tom"), enrolled("Zac"), as_teacher()]
    var week = Week { people: clients.map(client => Reader { post_id: post(client), client }) }
    var rng = random.new(u64(seed))
    for _ in 0..132 {
      take_step(edit week, edit rng)
      check_mailbags(week)
    }
  })
}

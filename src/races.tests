// Several people or tabs act at the same moment. Either may go first, and no rule may slip between.
import json
import tasks
import server/scenarios { Reply, anonymous }
import ./account
import ./board
import ./classes { Foal, foal_class, quiet_class, QuietClass }
import ./conversations
import ./gdays
import ./helpers {
  as_teacher, enrolled, first_post, greet, id_of, in_and_out, poster, reply, texts_in, to_write,
  unread,
}
import ./hiding
import ./main { play }
import ./people
import ./replies
import ./review
import ./turns

with scenarios

// Returns the statuses of the teacher's call and the child's.
fn at_once(teachers: concurrent fn() -> Reply, childs: concurrent fn() -> Reply) -> List<Int> {
  tasks.map_index(2, i => if i == 0 { teachers() } else { childs() }).map(it => Int(it.status()))
}

// Only a child who is in the class has to wait their turn, so one who has just left mustn't get in.
test "a child can't post out of turn while they're being marked as having left" {
  play(() => {
    (teacher, mia, _) = (as_teacher(), poster("Mia"), poster("Tom"))
    mia_id = id_of(mia)
    simulate(only: [], () => {
      statuses = at_once(
        () => teacher.post_call(Server.people.set_left(mia_id, true)),
        () => mia.post_call(Server.board.share(:home, "More news")),
      )

      expect statuses == [200, 403] or statuses == [200, 401]
      expect teacher.send(Server.board.page(none, none)).posts.size == 2
    })
  })
}

test "a code that a teacher makes while they're being marked as having left never works" {
  play(() => {
    (teacher, hall) = (as_teacher(), enrolled("Hall", role: :teacher))
    hall_id = id_of(hall)
    simulate(only: [], () => {
      answers = tasks.map_index(2, i => if i == 0 {
        teacher.post_call(Server.people.set_left(hall_id, true))
      } else {
        hall.post_call(Server.people.add("Ms Lee", "", "lee", :teacher))
      })

      expect answers.map(it => Int(it.status())) is [200, 200] | [200, 401]
      if answers[1].status() == 200 {
        code = json.decode<Text>(answers[1].body)
        expect anonymous().send(Server.account.choose_password(code, "a-password")) fails e
          and e.field == "code"
      }
    })
  })
}

test "a post that's made while its reply is being hidden is refused, or has to be made up" {
  play(() => {
    (teacher, mia, tom, _) = (as_teacher(), poster("Mia"), poster("Tom"), poster("Ava"))
    unkind = reply(mia, first_post(tom))
    simulate(only: [], () => {
      statuses = at_once(
        () => teacher.post_call(Server.hiding.hide(:reply(unkind), "")),
        () => mia.post_call(Server.board.share(:home, "More news")),
      )

      :write_back(offers) = mia.send(Server.turns.mine()) else panic("Mia owes a reply")
      expect (statuses, offers.replies_owed) is ([200, 403], 1) | ([200, 200], 2)
    })
  })
}

test "a reply that's sent while its post is being hidden earns a post, or isn't saved" {
  play(() => {
    (teacher, mia, tom, _) = (as_teacher(), poster("Mia"), poster("Tom"), poster("Ava"))
    toms_post = first_post(tom)
    simulate(only: [], () => {
      statuses = at_once(
        () => teacher.post_call(Server.hiding.hide(:post(toms_post), "")),
        () => mia.post_call(Server.replies.send(toms_post, "Hi")),
      )

      saved = teacher.send(Server.replies.thread(toms_post)).replies.size
      turn = mia.send(Server.turns.mine())
      expect (statuses, saved, turn) is ([200, 200], 1, :earned) | ([200, 404], 0, :write_back(_))
    })
  })
}

test "a quote that's sent while its reply is being hidden is refused, or saved and not shown" {
  play(() => {
    Foal { ana, post_id, first, .. } = foal_class()
    teacher = as_teacher()
    simulate(only: [], () => {
      statuses = at_once(
        () => teacher.post_call(Server.hiding.hide(:reply(first), "")),
        () => ana.post_call(Server.replies.send(post_id, "Biscuit!", first)),
      )

      shown = ana.send(Server.replies.thread(post_id)).replies
      expect (statuses, shown.size) is ([200, 403], 1) | ([200, 200], 2)
      expect shown.all(it => it.quote is none)
    })
  })
}

// Mia is caught up, so nothing but the 14 days stops a second one.
test "a child's g'day arrives once, however many tabs send it" {
  play(() => {
    (mia, tom) = (poster("Mia"), enrolled("Tom"))
    tom_id = id_of(tom)
    simulate(only: [], () => {
      answers = tasks.map_index(3, _ => mia.post_call(Server.gdays.send(tom_id, "Hi")))
      expect answers.map(it => it.status()).sorted() == [200, 403, 403] and unread(tom) == 1
    })
  })
}

test "a letter gets one answer, however many tabs send one" {
  play(() => {
    (mia, tom) = (poster("Mia"), enrolled("Tom"))
    id = greet(mia, tom)
    simulate(only: [], () => {
      answers = tasks.map_index(3, _ => tom.post_call(Server.conversations.answer(id, "Hi")))
      expect answers.map(it => it.status()).sorted() == [200, 403, 403]
      expect texts_in(mia, id).size == 2
    })
  })
}

test "children who all opened the same card each earn a post by sending at once" {
  play(() => {
    QuietClass { banjo, ana, ben, cal, .. } = quiet_class()
    (children, banjo_id) = ([ana, ben, cal], id_of(banjo))
    for child in children { _ = child.send(Server.turns.pick_card(banjo_id)) }
    simulate(only: [], () => {
      _ = tasks.map_index(3, i => children[i].post_call(Server.gdays.send(banjo_id, "Hi")))
      expect children.all(child => to_write(child) == 0) and in_and_out("Banjo") == (3, 0)
    })
  })
}

test "a g'day that's sent while its reader is being removed is refused, or keeps them" {
  play(() => {
    (teacher, mia) = (as_teacher(), poster("Mia"))
    _ = teacher.send(Server.people.add("Typo", "", "typo", :child))
    typo_id = (mia.send(Server.turns.card()) else panic("Typo has no news up")).classmate.id
    simulate(only: [], () => {
      statuses = at_once(
        () => teacher.post_call(Server.people.remove(typo_id)),
        () => mia.post_call(Server.gdays.send(typo_id, "Hi")),
      )

      saved = teacher.send(Server.review.page(false, none)).letters.size
      expect (statuses, saved) is ([200, 403], 0) | ([400, 200], 1)
    })
  })
}

test "one reply earns one post, however many are sent at once" {
  play(() => {
    (mia, tom, _) = (poster("Mia"), poster("Tom"), poster("Ava"))
    _ = reply(mia, first_post(tom))
    simulate(only: [], () => {
      answers = tasks.map_index(4, i => mia.post_call(Server.board.share(:home, "News {i}")))
      expect answers.map(answer => answer.status()).sorted() == [200, 403, 403, 403]
    })
  })
}

test "children who all picked the same post each earn one by replying at once" {
  play(() => {
    children = ["Mia", "Ava", "Zac", "Ivy"].map(name => poster(name))
    tom = poster("Tom")
    toms_post = first_post(tom)
    for child in children { _ = child.send(Server.turns.pick(toms_post)) }
    simulate(only: [], () => {
      _ = tasks.map_index(4, i => children[i].post_call(Server.replies.send(toms_post, "Hi")))
      expect children.all(child => child.send(Server.turns.mine()) is :earned)
    })
  })
}

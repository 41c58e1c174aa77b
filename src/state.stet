// What the server saves, and the rules that every change has to follow.
import server/members
import server/private_rows
import server/private_rows { Private }
import server/saved_state
import server/store
import ./history { History }
import ./invariants
import ./promises
import ./roles { Role }
import ./rows { News, Note, Person, Pick, Post, Reply, Report, SavedReplyText }
import ./rules
import ./steering
import ./steering { Turn }

// Ids sort oldest first. A private row belongs to its writer, and only access.stet can look inside.
pub type State {
  pub people: store.Table<Text, Person> = store.Table(),
  pub posts: store.Table<Text, Post> = store.Table(),
  pub news: store.Table<Text, Private<News>> = store.Table(),  // by post
  pub replies: store.Table<Text, Reply, store.InMemory, ReplyIndexes> = store.Table(),
  pub reply_texts: store.Table<Text, Private<SavedReplyText>> = store.Table(),  // by reply

  // By hidden post or reply. A teacher writes these, and each belongs to the child that it's for.
  pub notes: store.Table<Text, Private<Note>> = store.Table(),

  // By post or reply, an id that was made when it was last shown again.
  pub shown_again: store.Table<Text, Text> = store.Table(),

  pub reports: store.Table<Text, Private<Report>> = store.Table(),

  // By author and draft, the id of the post that the draft became.
  pub shared_drafts: store.Table<(Text, Text), Text> = store.Table(),

  pub picks: store.Table<Text, Pick> = store.Table(),  // by child

  // By person, the arrival of the newest letter that they've seen in their mailbag.
  pub read_marks: store.Table<Text, Text> = store.Table(),

  // By person and reply, the arrival of an author's addition that they've read.
  pub read_additions: store.Table<(Text, Text), Text> = store.Table(),
}

pub data ReplyIndexes {
  thread: store.Index<Text>,
  writer: store.Index<Text>,
  reader: store.Index<Text>,
  answered: store.Index<Text>,
}

pub ReplyIndexes is store.Indexes<Text, Reply> {
  fn add_keys(edit self, _id: Text, reply: Reply) {
    @thread.add(reply.thread_id)
    @writer.add(reply.from_id)
    @reader.add(reply.to_id)
    if reply.kind is :answer(letter_id) { @answered.add(letter_id) }
  }
}

pub State is store.Tables { read_additions as "read_answers" }

// The rules and the mutations both call this, `turn_of` and `card_of`, so only their claims would
// notice a mistake in them.
pub fn State.history(self, now: Moment) -> History {
  claim result.now == now
  claim result.posts == @posts.entries().map(entry => entry.1)
  claim result.replies == @replies.entries().map(entry => entry.1)
  claim if invariants.is_valid(self) {
    every id: Text { result.children.has(id) == @is_child_in_class(id) }
  }

  claim if invariants.is_valid(self) {
    promises.have_different_ids(result.posts)
      and (every post in result.posts { @posts.row(post.id) == post })
  }

  children = @people.all().values().filter(person => person.role is :child and not person.has_left)
  History {
    children: children.map(child => copy child.id),
    posts: @posts.all().values(),
    replies: @replies.all().values(),
    now,
  }
}

pub spec fn State.is_child_in_class(self, id: Str) -> Bool {
  @people.row(id) is some(person) and person.role is :child and not person.has_left
}

pub fn State.turn_of(self, person_id: Str, now: Moment) -> Turn {
  claim promises.is_right_turn(@history(now), person_id, @picks.row(person_id)?.id, result)
  claim if invariants.is_valid(self) and result is :write_back(offered) {
    every post in offered {
      @posts.row(post.id) == post and not post.is_hidden and post.author_id != person_id
    }
  }

  steering.turn(@history(now), person_id, @picks.get(person_id)?.id)
}

pub fn State.card_of(self, person_id: Str, now: Moment) -> Text? {
  claim promises.is_right_card(
    @history(now),
    person_id,
    @picks.row(person_id)?.id,
    @turn_of(person_id, now),
    result,
  )

  steering.card(@history(now), person_id, @picks.get(person_id)?.id)
}

pub const database = saved_state.Database<State>.new()

// Young children have no email, so people sign in with a username. Their session is in a cookie.
pub const store_options: saved_state.Options = saved_state.Options {
  members: members.Options {
    token_transport: :cookie,
    names: :words,
    top_role: Role.teacher.rank(),  // so that one teacher can mark another as having left
  },
}

pub State is saved_state.Stored {
  keeps_members = true
  staff_role = Role.teacher.rank()

  // This runs after every change. If a rule is broken, nothing is saved. `stet prove` shows that no
  // mutation can break one.
  fn rules(before: State, after: State, edit tx: saved_state.Tx) {
    // A new table won't compile until it's listed here, so give it a rule.
    State {
      people: _,
      posts: _,
      news: _,
      replies: _,
      reply_texts: _,
      notes: _,
      shown_again: _,
      reports: _,
      shared_drafts: _,
      picks: _,
      read_marks: _,
      read_additions: _,
    } = after

    kept_class_list = tx.keeps_rule(
      "only a teacher changes who is in the class",
      rules.only_teachers_change_people(before, after, tx),
    )
    proved require kept_class_list

    kept_readers = tx.keeps_rule(
      "someone who has had a letter stays on the class list",
      rules.keeps_readers(before, after),
    )
    proved require kept_readers

    kept_names =
      tx.keeps_rule("nobody writes in someone else's name", rules.is_in_own_name(before, after, tx))
    proved require kept_names

    kept_writing = tx.keeps_rule(
      "what's been written is never changed or deleted",
      rules.keeps_what_was_written(before, after),
    )
    proved require kept_writing

    kept_hiding = tx.keeps_rule(
      "only a teacher hides something, or shows it again",
      rules.only_teachers_hide(before, after, tx),
    )
    proved require kept_hiding

    kept_addresses = tx.keeps_rule(
      "a reply goes to the author of its post",
      rules.replies_go_to_authors(before, after),
    )
    proved require kept_addresses

    kept_hidden_posts = tx.keeps_rule(
      "a hidden post takes no replies",
      rules.hidden_posts_take_no_replies(before, after),
    )
    proved require kept_hidden_posts

    kept_quotes = tx.keeps_rule(
      "only a post's author quotes, and only a reply to it from someone else that they can read",
      rules.only_authors_quote(before, after, tx),
    )
    proved require kept_quotes

    kept_gdays = tx.keeps_rule(
      "a g'day goes to a child in the class, from a teacher or by a card",
      rules.gdays_follow_the_card(before, after, tx),
    )
    proved require kept_gdays

    kept_spacing = tx.keeps_rule(
      "no child gets two g'days from one classmate within 14 days",
      rules.gdays_are_spaced(before, after, tx),
    )
    proved require kept_spacing

    kept_answers = tx.keeps_rule(
      "a letter is answered by the one who got it, unless it's hidden or its writer has left",
      rules.answers_go_back(before, after),
    )
    proved require kept_answers

    kept_single_answers =
      tx.keeps_rule("a letter is answered only once", rules.is_answered_once(before, after))
    proved require kept_single_answers

    kept_dates = tx.keeps_rule(
      "a post or a reply is dated when it's saved",
      rules.is_dated_now(before, after, tx),
    )
    proved require kept_dates

    kept_turns = tx.keeps_rule(
      "a child who has to write back can't post",
      rules.posts_wait_their_turn(before, after, tx),
    )
    proved require kept_turns

    kept_drafts = tx.keeps_rule(
      "a draft is marked as shared only as its writer posts",
      rules.drafts_are_marked_when_posted(before, after, tx),
    )
    proved require kept_drafts

    kept_single_replies =
      tx.keeps_rule("a change adds at most one reply", rules.adds_one_reply_at_most(before, after))
    proved require kept_single_replies

    kept_earning = tx.keeps_rule(
      "only a g'day or a reply to an offered post can earn one",
      rules.only_offers_earn(before, after, tx),
    )
    proved require kept_earning

    kept_picks = tx.keeps_rule(
      "a child picks only a post or a card that they're offered",
      rules.picks_are_offered(before, after, tx),
    )
    proved require kept_picks

    kept_old_picks = tx.keeps_rule(
      "a pick lasts until the child says g'day or replies to an offered post",
      rules.picks_last_until_a_reply(before, after),
    )
    proved require kept_old_picks

    kept_later_picks = tx.keeps_rule(
      "a pick that's on offer never gives way to one that was opened before it",
      rules.picks_give_way_to_later_ones(before, after, tx),
    )
    proved require kept_later_picks

    kept_reports = tx.keeps_rule(
      "only a teacher closes a report",
      rules.only_teachers_close_reports(before, after, tx),
    )
    proved require kept_reports

    kept_own_reports = tx.keeps_rule(
      "while the class has another teacher, no teacher closes a report of their own words",
      rules.writers_leave_reports_open(
        before,
        after,
        tx,
        stored => stored.read(private_rows.read_as(stored.owner)),
      ),
    )
    proved require kept_own_reports

    kept_mailbags =
      tx.keeps_rule("nobody opens someone else's mailbag", rules.marks_own_mail(before, after, tx))
    proved require kept_mailbags

    // No mutation breaks one of the invariants below.
    if not tx.skips_proof {
      proved require if invariants.is_valid(before) { invariants.is_valid(after) }
    }
  }

  fn invariants(before: State, after: State, edit checks: saved_state.Checks) {
    checks.guard_rule(
      "each row is saved under its own id",
      invariants.rows_are_under_their_ids(before, after),
    )

    checks.guard_rule(
      "every post and reply has its writer's words",
      invariants.words_are_their_writers(before, after),
    )

    checks.guard_rule(
      "a note is about something hidden, and belongs to its writer",
      invariants.notes_are_for_writers(before, after),
    )

    // Those three are enough to show that the rows which a release starts on are valid. The prover
    // has to take the tables one at a time.
    spec is_checked = invariants.is_valid(before) and checks.have_passed()
    prove if is_checked {
      every id: Text {
        if after.people.row(id) is some(it) { it.id == id }
      }
    }

    prove if is_checked {
      every id: Text {
        if after.posts.row(id) is some(it) { it.id == id }
      }
    }

    prove if is_checked {
      every id: Text {
        if after.replies.row(id) is some(it) { it.id == id }
      }
    }

    prove if is_checked {
      every id: Text {
        if after.posts.row(id) is some(it) { after.news.row(id)?.owner == it.author_id }
      }
    }

    prove if is_checked {
      every id: Text {
        if after.replies.row(id) is some(it) { after.reply_texts.row(id)?.owner == it.from_id }
      }
    }

    proved require if invariants.is_valid(before) and checks.have_passed() {
      invariants.is_valid(after)
    }
  }
}

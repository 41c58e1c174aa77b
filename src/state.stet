// What the server saves, and the rules that every change has to follow.
import server/members
import server/private_rows
import server/private_rows { Private }
import server/saved_state
import server/store
import ./history { History }
import ./invariants
import ./promises
import ./roles { Role }
import ./rows { News, Note, Person, Pick, Post, Reply, Report, SavedReplyText }
import ./rules
import ./steering
import ./steering { Turn }

// Ids sort oldest first. A private row belongs to its writer, and only access.stet can look inside.
pub type State {
  pub people: store.Table<Text, Person> = store.Table(),
  pub posts: store.Table<Text, Post> = store.Table(),
  pub news: store.Table<Text, Private<News>> = store.Table(),  // by post
  pub replies: store.Table<Text, Reply, store.InMemory, ReplyIndexes> = store.Table(),
  pub reply_texts: store.Table<Text, Private<SavedReplyText>> = store.Table(),  // by reply

  // By hidden post or reply. A teacher writes these, and each belongs to the child that it's for.
  pub notes: store.Table<Text, Private<Note>> = store.Table(),

  // By post or reply, an id that was made when it was last shown again.
  pub shown_again: store.Table<Text, Text> = store.Table(),

  pub reports: store.Table<Text, Private<Report>> = store.Table(),

  // By author and draft, the id of the post that the draft became.
  pub shared_drafts: store.Table<(Text, Text), Text> = store.Table(),

  pub picks: store.Table<Text, Pick> = store.Table(),  // by child

  // By person, the arrival of the newest letter that they've seen in their mailbag.
  pub read_marks: store.Table<Text, Text> = store.Table(),

  // By person and reply, the arrival of an author's addition that they've read.
  pub read_additions: store.Table<(Text, Text), Text> = store.Table(),
}

pub data ReplyIndexes {
  thread: store.Index<Text>,
  writer: store.Index<Text>,
  reader: store.Index<Text>,
  answered: store.Index<Text>,
}

pub ReplyIndexes is store.Indexes<Text, Reply> {
  fn add_keys(edit self, _id: Text, reply: Reply) {
    @thread.add(reply.thread_id)
    @writer.add(reply.from_id)
    @reader.add(reply.to_id)
    if reply.kind is :answer(letter_id) { @answered.add(letter_id) }
  }
}

pub State is store.Tables { read_additions as "read_answers" }

// The rules and the mutations both call this, `turn_of` and `card_of`, so only their claims would
// notice a mistake in them.
pub fn State.history(self, now: Moment) -> History {
  claim result.now == now
  claim result.posts == @posts.entries().map(entry => entry.1)
  claim result.replies == @replies.entries().map(entry => entry.1)
  claim if invariants.is_valid(self) {
    every id: Text { result.children.has(id) == @is_child_in_class(id) }
  }

  claim if invariants.is_valid(self) {
    promises.have_different_ids(result.posts)
      and (every post in result.posts { @posts.row(post.id) == post })
  }

  children = @people.all().values().filter(person => person.role is :child and not person.has_left)
  History {
    children: children.map(child => copy child.id),
    posts: @posts.all().values(),
    replies: @replies.all().values(),
    now,
  }
}

pub spec fn State.is_child_in_class(self, id: Str) -> Bool {
  @people.row(id) is some(person) and person.role is :child and not person.has_left
}

pub fn State.turn_of(self, person_id: Str, now: Moment) -> Turn {
  claim promises.is_right_turn(@history(now), person_id, @picks.row(person_id)?.id, result)
  claim if invariants.is_valid(self) and result is :write_back(offered) {
    every post in offered {
      @posts.row(post.id) == post and not post.is_hidden and post.author_id != person_id
    }
  }

  steering.turn(@history(now), person_id, @picks.get(person_id)?.id)
}

pub fn State.card_of(self, person_id: Str, now: Moment) -> Text? {
  claim promises.is_right_card(
    @history(now),
    person_id,
    @picks.row(person_id)?.id,
    @turn_of(person_id, now),
    result,
  )

  steering.card(@history(now), person_id, @picks.get(person_id)?.id)
}

pub const database = saved_state.Database<State>.new()

// Young children have no email, so people sign in with a username. Their session is in a cookie.
pub const store_options: saved_state.Options = saved_state.Options {
  members: members.Options {
    token_transport: :cookie,
    names: :words,
    top_role: Role.teacher.rank(),  // so that one teacher can mark another as having left
  },
}

pub State is saved_state.Stored {
  keeps_members = true
  staff_role = Role.teacher.rank()

  // This runs after every change. If a rule is broken, nothing is saved. `stet prove` shows that no
  // mutation can break one.
  fn rules(before: State, after: State, edit tx: saved_state.Tx) {
    // A new table won't compile until it's listed here, so give it a rule.
    State {
      people: _,
      posts: _,
      news: _,
      replies: _,
      reply_texts: _,
      notes: _,
      shown_again: _,
      reports: _,
      shared_drafts: _,
      picks: _,
      read_marks: _,
      read_additions: _,
    } = after

    // The class list
    rules.only_teachers_change_people(before, after, edit tx)
    rules.readers_stay_listed(before, after, edit tx)

    // Whatever is written
    rules.writing_is_in_own_name(before, after, edit tx)
    rules.writing_never_changes(before, after, edit tx)
    rules.writing_is_dated_now(before, after, edit tx)
    rules.replies_come_one_at_a_time(before, after, edit tx)
    rules.drafts_are_marked_when_posted(before, after, edit tx)

    // Replies to posts
    rules.replies_go_to_authors(before, after, edit tx)
    rules.hidden_posts_take_no_replies(before, after, edit tx)
    rules.only_authors_quote(before, after, edit tx)

    // G'days and answers
    rules.gdays_follow_the_card(before, after, edit tx)
    rules.gdays_are_spaced(before, after, edit tx)
    rules.answers_go_back(before, after, edit tx)
    rules.letters_are_answered_once(before, after, edit tx)

    // Turns
    rules.posts_wait_their_turn(before, after, edit tx)
    rules.only_offers_earn(before, after, edit tx)

    // Picks
    rules.picks_are_offered(before, after, edit tx)
    rules.picks_last_until_a_reply(before, after, edit tx)
    rules.picks_give_way_to_later_ones(before, after, edit tx)

    // Hiding and reports
    rules.only_teachers_hide(before, after, edit tx)
    rules.only_teachers_close_reports(before, after, edit tx)
    rules.writers_leave_reports_open(
      before,
      after,
      edit tx,
      stored => stored.read(private_rows.read_as(stored.owner)),
    )

    // Mailbags
    rules.only_owners_mark_mail(before, after, edit tx)

    // No mutation breaks one of the invariants below.
    if not tx.skips_proof {
      proved require if invariants.is_valid(before) { invariants.is_valid(after) }
    }
  }

  fn invariants(before: State, after: State, edit checks: saved_state.Checks) {
    checks.guard_rule(
      "each row is saved under its own id",
      invariants.rows_are_under_their_ids(before, after),
    )

    checks.guard_rule(
      "every post and reply has its writer's words",
      invariants.words_are_their_writers(before, after),
    )

    checks.guard_rule(
      "a note is about something hidden, and belongs to its writer",
      invariants.notes_are_for_writers(before, after),
    )

    // Those three are enough to show that the rows which a release starts on are valid. The prover
    // has to take the tables one at a time.
    spec is_checked = invariants.is_valid(before) and checks.have_passed()
    prove if is_checked {
      every id: Text {
        if after.people.row(id) is some(it) { it.id == id }
      }
    }

    prove if is_checked {
      every id: Text {
        if after.posts.row(id) is some(it) { it.id == id }
      }
    }

    prove if is_checked {
      every id: Text {
        if after.replies.row(id) is some(it) { it.id == id }
      }
    }

    prove if is_checked {
      every id: Text {
        if after.posts.row(id) is some(it) { after.news.row(id)?.owner == it.author_id }
      }
    }

    prove if is_checked {
      every id: Text {
        if after.replies.row(id) is some(it) { after.reply_texts.row(id)?.owner == it.from_id }
      }
    }

    proved require if invariants.is_valid(before) and checks.have_passed() {
      invariants.is_valid(after)
    }
  }
}

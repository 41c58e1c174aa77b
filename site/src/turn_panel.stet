// Tells a child whether they can post, or offers them the posts to write back to, and any card.
import avatar { Avatar }
import icons { Icon }
import ../../src/account { Face }
import ../../src/turns { Card, MyTurn, Offers }
import ./postcard { Postcard }

pub view TurnPanel(turn: MyTurn, card: Card?, name: Str) {
  match turn {
    :teacher => <Invitation
      title="G'day, {name}!"
      detail="You can post at any time. The app only steers children toward each other's posts."
    />
    :first_post => <Invitation
      title="G'day, {name}!"
      detail="Your class can't wait to hear from you. What's the news at your place?"
    />
    :earned => <Invitation
      title="Good on you, {name}!"
      detail="You wrote back, so now it's your turn."
    />
    :nobody_waiting => {
      <Invitation
        title="You're all caught up, {name}!"
        detail="There's no post waiting for your reply, so share whenever you like."
      />
      if card is some(it) { <GdayCard classmate={it.classmate}/> }
    }
    :write_back(offers) => <OfferedPosts offers={offers} card={card}/>
  }
}

view Invitation(title: Str, detail: Str) {
  <div class="turn invitation">
    <hgroup><h2>{title}</h2><p>{detail}</p></hgroup>
    <a class="button primary" href="/share"><Icon name={icons.pencil}/>"Share some news"</a>
  </div>
}

// It gives no reason, so that nobody looks lonely.
view GdayCard(classmate: Face) {
  <div class="gday card">
    <Avatar name={classmate.name}/>
    <div>
      <a class="opens-card" href="/gday/{classmate.id}">"Say g'day to {classmate.name}"</a>
      <small class="muted">{classmate.station}</small>
    </div>
    <Icon name={icons.hand}/>
  </div>
}

pub view OfferedPosts(offers: Offers, card: Card?) {
  <div class="turn offers">
    <hgroup>
      <h2>"Who will you write back to?"</h2>
      <p>{instruction(offers)}</p>
    </hgroup>
    if offers.has_hidden_reply {
      <p class="alert warning">
        <span>"Your teacher hid a reply of yours, so it doesn't count."</span>
        <a href="/mailbag#hidden">"See which one"</a>
      </p>
    }
    if card is some(it) { <GdayCard classmate={it.classmate}/> }
    <div class="postcards">
      for post in offers.posts {
        <Postcard post={post} is_brief={true}>
          <a class="button primary opens-card" href="/posts/{post.id}">
            <Icon name={icons.reply}/>
            "Write back to {post.author.name}"
          </a>
        </Postcard>
      }
    </div>
  </div>
}

fn instruction(offers: Offers) -> Text {
  if offers.posts.size == 1 {
    return "Write back to this post, and then it's your turn to share."
  }

  if offers.replies_owed == 1 {
    return "Pick one and write back. Then it's your turn to share."
  }

  "Write {offers.replies_owed} replies, one at a time. Then it's your turn to share."
}

// A class with three weeks of news and replies, for looking at the screens:
//
//     stet eval src/main.stet 'busy_class(); signed_in("mia").open_tab("/").screenshot("board")'
import server/scenarios { TestClient, wait }
import ../share/drawing { Drawing, Stroke }
import ../share/topic { Topic }
import ./board
import ./helpers { answered, as_teacher, enrolled, reply, teachers_gday }
import ./rows { Name, PostText, ReplyText, Station }
import ./turns

data Pupil { name: Name, station: Station, topic: Topic, news: PostText }

const pupils: List<Pupil> = [
  Pupil {
    name: "Mia",
    station: "Brolga Downs",
    topic: :weather,
    news: "It rained 42 mm last night! The creek is running for the first time since I was five.",
  },
  Pupil {
    name: "Tom",
    station: "Mount Eba",
    topic: :station_work,
    news: "We mustered the north paddock. I rode at the tail on my own bike, and only lost one calf, who came back.",
  },
  Pupil {
    name: "Jarrah",
    station: "Yarraloola",
    topic: :adventure,
    news: "Pop took us to the rock holes.\nWe camped two nights, and I counted eleven shooting stars before I fell asleep in my swag. In the morning there were dingo tracks all round the ute, and my left boot was gone.",
  },
  Pupil {
    name: "Ava",
    station: "Cordillo Springs",
    topic: :animals,
    news: "I'm bottle feeding a joey called Biscuit. He sleeps in a pillowcase on the door handle.",
  },
  Pupil {
    name: "Lachlan",
    station: "Three Mile Bore",
    topic: :made,
    news: "I built a billy cart from the old pram. It needs brakes.",
  },
  Pupil {
    name: "Priya",
    station: "Wirraminna Roadhouse",
    topic: :home,
    news: "The mail plane brought my birthday present, only three weeks late. It's a telescope!",
  },
  Pupil {
    name: "Kirra",
    station: "Lake Nash",
    topic: :animals,
    news: "There is a goanna living under our schoolroom.",
  },
  Pupil {
    name: "Zac",
    station: "Mulga Park",
    topic: :weather,
    news: "A dust storm turned the sky orange, and all the washing too.",
  },
]

const kind_words: List<ReplyText> = [
  "That's so cool! What happened next?",
  "I wish I could see it. Can you draw it for us?",
  "That happened at our place once too. Mum still talks about it.",
]

const homestead: Drawing = [
  Stroke {
    crayon: :ochre,
    is_thick: true,
    points: [(10, 330), (220, 310), (400, 325), (590, 305)],
  },
  Stroke {
    crayon: :yellow,
    is_thick: true,
    points: [(490, 60), (515, 80), (490, 100), (470, 78), (490, 60)],
  },
  Stroke {
    crayon: :brown,
    is_thick: false,
    points: [(130, 300), (135, 190), (330, 185), (335, 300)],
  },
  Stroke { crayon: :red, is_thick: true, points: [(105, 190), (235, 105), (360, 185)] },
  Stroke {
    crayon: :blue,
    is_thick: false,
    points: [(210, 295), (212, 230), (255, 232), (255, 298)],
  },
]

// Everyone can sign in with their name. Banjo hasn't posted, but has swapped letters with the
// teacher.
pub fn busy_class() {
  banjo = enrolled("Banjo", "Anna Creek")
  his = answered(banjo, teachers_gday(banjo, "G'day Banjo! How is the new pup?"), "She ate my hat.")
  _ = answered(as_teacher(), his, "Oh no! Your classmates would love that story.")
  children = pupils.map(pupil => enrolled(pupil.name, pupil.station))
  var post_ids = List<Text>()
  for round in 0..3 {
    for i, child in children {
      if round > 0 { write_back(child, i + round) }
      pupil = pupils[(i + round + 6) % pupils.size]
      drawing: Drawing = if pupil.topic is :home or pupil.topic is :made { homestead } else { [] }
      post_ids.push(child.send(Server.board.share(pupil.topic, pupil.news, drawing)))
      if i % 3 != 0 {
        _ = reply(child, post_ids[post_ids.size - 1 - i % 3], kind_words[i % 3])
      }

      wait(17h)
    }
  }
}

fn write_back(child: TestClient, choice: Int) {
  :write_back(offers) = child.send(Server.turns.mine()) else return
  _ = reply(child, offers.posts[choice % offers.posts.size].id, kind_words[choice % 3])
}

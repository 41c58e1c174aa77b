// Small classes that scenes start from. busy_class.tests has a large one.
import server/scenarios { TestClient }
import ./helpers { enrolled, post, poster, reply }

// Banjo was added first, and has never posted. Each of the others has posted once.
pub data QuietClass {
  banjo: TestClient,
  ana: TestClient,
  ben: TestClient,
  cal: TestClient,
  dee: TestClient,
}

pub fn quiet_class() -> QuietClass {
  QuietClass {
    banjo: enrolled("Banjo", "Anna Creek"),
    ana: poster("Ana"),
    ben: poster("Ben"),
    cal: poster("Cal"),
    dee: poster("Dee"),
  }
}

// `first` and `second` are the ids of Dee's questions about Ana's post.
pub data Foal {
  ana: TestClient,
  dee: TestClient,
  post_id: Text,
  dees_post_id: Text,
  first: Text,
  second: Text,
}

pub fn foal_class() -> Foal {
  (ana, dee) = (enrolled("Ana"), enrolled("Dee"))
  (post_id, dees_post_id) = (post(ana, "We have a new foal."), post(dee))
  (first, second) =
    (reply(dee, post_id, "What's her name?"), reply(dee, post_id, "Can you ride her?"))
  Foal { ana, dee, post_id, dees_post_id, first, second }
}

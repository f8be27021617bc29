// The people in a scene. Each has a short name, such as "ann", which begins their email address and
// is also what they're called, unless they're given a `full_name`.
//
// `Server.FILE.NAME(…)` makes the call that the page would. A client's `send` sends it and returns
// the result, or fails as it would on the page. `post_call` returns the whole reply.
import calls { Edit, ExportCall }
import server/scenarios {
  Checkpoint, TestClient, anonymous, as_user, becomes_true, checkpoint, last_as_reply,
}
import ../account { UserName }
import ../people { Profile }
import ../reset
import ../roles { Role }

// The settings in `play` add a cellar master, who is `signed_in("admin")`.
pub fn signed_in(name: Str) -> TestClient {
  signing_in = Server.account.sign_in("{name}@example.com", "a-password")
  as_user(name).with_login(anonymous().post_call(signing_in))
}

// Returns the code in the link that's mailed.
pub fn invite(master: TestClient, name: Str, role: Role = :farmer, full_name: Str? = none) -> Text {
  since = checkpoint()
  master.send(Server.people.invite(full_name else name, "{name}@example.com", role))
  mailed_code(name, since)
}

// Returns the code in the newest mail to them, which starts with a link that ends in it.
pub fn mailed_code(name: Str, since: Checkpoint) -> Text {
  to_them: Text = "MAIL {name.lower_ascii()}@example.com"
  expect becomes_true(20s, () => not since.outgoing_calls(to_them).is_empty())
  link = copy last_as_reply(since.outgoing_calls(to_them)).body.lines()[0]
  Text(link.cut('#').1 else panic("a link has a code"))
}

pub fn accept(code: Text) {
  anonymous().send(Server.reset.set_password(code, "a-password"))
}

// Returns false if the link is refused.
pub fn is_accepted(code: Text) -> Bool {
  accept(code) catch e {
    expect e.code == "bad-link"
    return false
  }

  true
}

// Returns someone who has been invited, has accepted and has signed in, and their account's id.
pub fn new_user(name: Str, role: Role = :farmer, full_name: Str? = none) -> (TestClient, Text) {
  master = signed_in("admin")
  accept(invite(master, name, role: role, full_name: full_name))
  (signed_in(name), id_of(master, name))
}

pub fn new_farmer(name: Str) -> TestClient { new_user(name).0 }
pub fn new_hand(name: Str) -> TestClient { new_user(name, :hand).0 }

pub fn id_of(master: TestClient, name: Str) -> Text {
  everyone = master.send(Server.people.list())
  copy (everyone.first_where(it => it.email == "{name}@example.com") else panic("not listed")).id
}

pub fn renaming(id: Text, was: UserName, name: UserName) -> ExportCall<Profile> {
  Server.people.rename(id, Edit.of(Profile { name: was }, Profile { name }))
}

// What the scenes share. A helper that only one file uses stays in that file.
import json
import server/scenarios { Reply, TestClient, anonymous, as_user, move_clock, wait }

pub fn sign_up(name: Str) -> TestClient {
  as_user(name).with_login(anonymous().post("/join", "name={name}&password={name}+password", :form))
}

pub fn log_in(name: Str) -> TestClient {
  as_user(name)
    .with_login(anonymous().post("/login", "name={name}&password={name}+password", :form))
}

pub fn refusal(reply: Reply) -> Text { "{reply.status()} {reply.text_at("error")}" }

pub fn match_path(id: Str) -> Text { "/matches/{id}" }

// Returns the path of the match that a reply shows.
pub fn path_of(reply: Reply) -> Text { match_path(reply.text_at("id")) }

// Returns the path of the player's newest match.
pub fn newest_match(player: TestClient) -> Text {
  match_path(player.get("/matches").text_at("matches.0.id"))
}

pub fn challenge(player: TestClient, opponent: Str) -> Reply {
  player.post("/matches", json.object().put("opponent", opponent).finish())
}

// Returns the path of a new match, which the opponent has accepted.
pub fn arrange(challenger: TestClient, opponent: TestClient) -> Text {
  path = path_of(challenge(challenger, opponent.name))
  expect opponent.post("{path}/accept", "").text_at("phase") == "spoiling"
  path
}

pub fn fault_list(faults: [Str]) -> Text { "\{\"faults\":[{faults.join(",")}]}" }

pub fn step_list(steps: [Str]) -> Text { "\{\"steps\":[{steps.join(",")}]}" }

pub const all_in_grams = `{"faults":[{"kind":"in_grams","column":"weight_kg","percent":100}]}`
pub const all_in_cents = `{"faults":[{"kind":"in_cents","column":"price_usd","percent":100}]}`
pub const to_kilograms = `{"steps":[{"repair":{"do":"divide","column":"weight_kg","by":1000}}]}`
pub const to_dollars = `{"steps":[{"repair":{"do":"divide","column":"price_usd","by":100}}]}`
pub const delete_all = `{"steps":[{"repair":{"do":"delete_row"}}]}`
pub const merge_on_id = `{"repair":{"do":"merge_duplicates","on":["id"]}}`

// Scenes start on 1 March at 09:00, so this match's first night is 15 hours away.
pub fn spoiled_match(ann: TestClient, bo: TestClient) -> Text {
  path = arrange(ann, bo)
  expect ann.post("{path}/faults", all_in_grams).text_at("next_night") == "2027-03-02T00:00:00.000Z"
  path
}

// Lets time pass with the server up. It goes in jumps, so that no night is reached very late.
pub fn skip_ahead(span: Duration) {
  var left = span
  while left > 0s {
    jump = min(left, 8h)
    move_clock(jump)
    wait(3s)  // The nightly job notices within 2 s.
    left -= jump
  }
}

// Each night's cells rescued, left wrong and damaged, and the cleaner's points.
pub fn reports(player: TestClient, path: Str) -> List<[Int; 4]> {
  reply = player.get("{path}/nights")
  List.filled_by(reply.int_at("nights.size"), i => [
    reply.int_at("nights.{i}.cells.rescued"),
    reply.int_at("nights.{i}.cells.left_wrong"),
    reply.int_at("nights.{i}.cells.damaged"),
    reply.int_at("nights.{i}.cleaner_points"),
  ])
}

pub fn waiting(reply: Reply) -> Text { reply.json_at("waiting_for").trim_chars(`"`) }

// Returns a match's `waiting_for`, which has to be the same by itself and in the player's lists.
pub fn waiting_at(player: TestClient, path: Str) -> Text {
  shown = player.get(path)
  expect player.get("/matches").contains(shown.body)
  for whom in ["you", "opponent"] {
    is_listed = player.get("/matches?waiting_for={whom}").contains(shown.text_at("id"))
    expect is_listed == (waiting(shown) == whom)
  }

  waiting(shown)
}

// Whose move each match says it is.
import server/scenarios { TestClient, day, kill, start, wait }
import ../main { with_server }
import ./helpers {
  all_in_cents, all_in_grams, arrange, challenge, delete_all, path_of, refusal, reports, sign_up,
  skip_ahead, spoiled_match, step_list, waiting, waiting_at,
}

const no_matches = `{"matches":[],"next":null}`

fn filtered_lists(player: TestClient) -> List<Text> {
  ["you", "opponent"].map(whom => player.get("/matches?waiting_for={whom}").body)
}

test "a challenge waits for the player who was challenged" with scenarios {
  with_server(() => {
    (ann, bo) = (sign_up("ann"), sign_up("bo"))
    made = challenge(ann, "bo")
    path = path_of(made)
    expect waiting(made) == "opponent"
    expect waiting_at(bo, path) == "you" and waiting_at(ann, path) == "opponent"
    expect filtered_lists(bo) == [bo.get("/matches").body, no_matches]
    expect filtered_lists(ann) == [no_matches, ann.get("/matches").body]

    expect bo.delete(path).status() == 204
    for player in [ann, bo] { expect filtered_lists(player) == [no_matches, no_matches] }
  })
}

test "an accepted match waits for the spoiler, until their faults are taken" with scenarios {
  with_server(() => {
    (ann, bo) = (sign_up("ann"), sign_up("bo"))
    path = path_of(challenge(ann, "bo"))
    expect waiting(bo.post("{path}/accept", "")) == "opponent"
    expect waiting_at(ann, path) == "you"

    too_dear = all_in_grams.replace("grams", "pounds")
    expect refusal(ann.post("{path}/faults", too_dear)) == "422 over_budget"
    expect waiting_at(ann, path) == "you" and waiting_at(bo, path) == "opponent"
  })
}

test "a spoiled match waits for the cleaner, whenever they have no steps in" with scenarios {
  with_server(() => {
    (ann, bo) = (sign_up("ann"), sign_up("bo"))
    path = arrange(ann, bo)
    expect ann.post("{path}/faults", all_in_cents).status() == 200
    expect waiting_at(bo, path) == "you"
    expect bo.post("{path}/preview", delete_all).status() == 200
    expect waiting_at(bo, path) == "you"
    kill()
    start([])
    expect waiting_at(bo, path) == "you"
    skip_ahead(day)
    expect reports(bo, path).size == 1 and waiting_at(bo, path) == "you"

    expect waiting(bo.put("{path}/steps", delete_all)) == "null"
    expect waiting_at(bo, path) == "null"
    expect waiting(bo.put("{path}/steps", step_list([]))) == "you"
    expect waiting_at(bo, path) == "you"
  })
}

test "a finished match waits for nobody, and the next for its new spoiler" with scenarios {
  with_server(() => {
    (ann, bo) = (sign_up("ann"), sign_up("bo"))
    path = spoiled_match(ann, bo)
    skip_ahead(day * 7)
    expect waiting_at(ann, path) == "null" and waiting_at(bo, path) == "null"

    again = path_of(challenge(ann, "bo"))
    expect bo.get(again).text_at("spoiler") == "bo" and waiting_at(bo, again) == "you"
    expect waiting(bo.post("{again}/accept", "")) == "you"
    expect waiting_at(ann, again) == "opponent"
  })
}

test "a match that has begun still waits for its cleaner after the spoiler leaves" with scenarios {
  with_server(() => {
    (ann, bo) = (sign_up("ann"), sign_up("bo"))
    path = spoiled_match(ann, bo)
    expect ann.delete("/me").status() == 204
    wait(1m)
    expect waiting_at(bo, path) == "you"
  })
}

test "any other waiting_for is refused, as a bad limit is" with scenarios {
  with_server(() => {
    ann = sign_up("ann")
    for value in ["me", "null", "", "You", "0"] {
      for name in ["waiting_for", "limit"] {
        expect refusal(ann.get("/matches?{name}={value}")) == "400 bad_request"
      }
    }

    expect ann.get("/matches?waiting_for=you&from=").body == no_matches
  })
}

// Challenging, accepting and withdrawing, and whose turn it is to spoil.
import json
import tasks
import server/scenarios { TestClient, anonymous, day, kill, start, wait }
import ../main { with_server }
import ./helpers {
  all_in_cents, all_in_grams, arrange, challenge, log_in, newest_match, path_of, refusal, sign_up,
  skip_ahead, spoiled_match, to_dollars, to_kilograms,
}

test "a challenge needs another player, and survives a crash" with scenarios {
  with_server(() => {
    (ann, bo) = (sign_up("ann"), sign_up("bo"))
    expect challenge(anonymous(), "bo").status() == 401
    expect refusal(challenge(ann, "cy")) == "422 unknown_opponent"
    expect refusal(challenge(ann, "ANN")) == "422 own_name"

    made = challenge(ann, "bo")
    expect made.status() == 201
    expect made.text_at("spoiler") == "ann" and made.text_at("cleaner") == "bo"

    kill()
    start([])
    expect refusal(challenge(bo, "ann")) == "409 match_open"
  })
}

test "any name that logs a member in can be challenged" with scenarios {
  with_server(() => {
    ann = sign_up("ann")
    for name in ["cy@", "@cy", "cy@home", "Cy.Smith@Example.com", "a@b@c", "José", "李雷", "a b"] {
      _ = sign_up(name)
      for typed in [copy name, name.upper_ascii(), " {name} "] {
        login = json.object().put("name", typed).put("password", "{name} password").finish()
        expect anonymous().post("/login", login).status() == 200
        made = challenge(ann, typed)
        expect made.text_at("cleaner") == name
        expect ann.delete(path_of(made)).status() == 204
      }
    }
  })
}

test "two players who challenge each other at once get one match" with scenarios {
  with_server(() => {
    players = [(sign_up("ann"), "bo"), (sign_up("bo"), "ann")]
    statuses = simulate(
      only: [],
      () => tasks.map_index(2, i => challenge(players[i].0, players[i].1).status()),
    )

    expect statuses.sorted() == [201, 409]
  })
}

test "only the opponent accepts a challenge, and only once" with scenarios {
  with_server(() => {
    (ann, bo, cy) = (sign_up("ann"), sign_up("bo"), sign_up("cy"))
    path = path_of(challenge(ann, "bo"))
    expect bo.get(path).text_at("phase") == "invited"
    expect refusal(ann.post("{path}/accept", "")) == "403 not_your_move"
    expect cy.post("{path}/accept", "").status() == 404
    expect bo.post("{path}/accept", "").status() == 200
    expect refusal(bo.post("{path}/accept", "")) == "409 wrong_phase"
    expect ann.get(path).text_at("phase") == "spoiling"
  })
}

test "until a challenge is accepted, there's no sample to see or spoil" with scenarios {
  with_server(() => {
    (ann, bo) = (sign_up("ann"), sign_up("bo"))
    path = path_of(challenge(ann, "bo"))
    for player in [ann, bo] {
      expect refusal(player.get("{path}/sample")) == "409 wrong_phase"
      expect player.get("{path}/nights").body == `{"nights":[]}`
    }

    expect refusal(ann.post("{path}/faults", all_in_cents)) == "409 wrong_phase"
    expect refusal(ann.post("{path}/preview", to_dollars)) == "409 wrong_phase"
  })
}

test "either player can withdraw, and nobody else" with scenarios {
  with_server(() => {
    (ann, bo, cy) = (sign_up("ann"), sign_up("bo"), sign_up("cy"))
    for player in [ann, bo] {
      path = arrange(ann, bo)
      expect cy.delete(path).status() == 404
      expect player.delete(path).status() == 204
      expect ann.get(path).status() == 404
    }
  })
}

test "matches are listed newest first, and 20 challenges may be open" with scenarios {
  with_server(() => {
    ann = sign_up("ann")
    for i in 0..=20 {
      wait(10m, jumps: 1)  // Sign-ups have a rate limit.
      _ = sign_up("rival{i}")
      expect challenge(ann, "rival{i}").status() == if i < 20 { 201 } else { 409 }
    }

    // Other people can still challenge her.
    expect challenge(log_in("rival20"), "ann").status() == 201

    first = ann.get("/matches?limit=20")
    expect first.text_at("matches.0.challenger") == "rival20"
    rest = ann.get("/matches?from={first.text_at("next")}")
    expect rest.int_at("matches.size") == 1 and rest.text_at("matches.0.cleaner") == "rival0"
  })
}

test "the limit on challenges is the last refusal, and a decline makes room" with scenarios {
  with_server(() => {
    ann = sign_up("ann")
    var rivals = List<TestClient>()
    for i in 0..=20 {
      wait(10m, jumps: 1)  // Sign-ups have a rate limit.
      rivals.push(sign_up("rival{i}"))
    }

    for rival in rivals[..20] { expect challenge(ann, rival.name).status() == 201 }
    expect refusal(challenge(ann, "rival20")) == "409 too_many_challenges"
    expect refusal(challenge(ann, "rival0")) == "409 match_open"
    expect refusal(challenge(ann, "ann")) == "422 own_name"
    expect refusal(challenge(ann, "zed")) == "422 unknown_opponent"

    expect rivals[0].delete(newest_match(rivals[0])).status() == 204
    expect challenge(ann, "rival20").status() == 201
  })
}

test "a finished match shows both sides' moves, and the next one swaps the roles" with scenarios {
  with_server(() => {
    (ann, bo) = (sign_up("ann"), sign_up("bo"))
    path = spoiled_match(ann, bo)
    _ = bo.put("{path}/steps", to_kilograms)
    skip_ahead(day * 6)
    expect bo.get(path).json_at("faults") == "null" and ann.get(path).json_at("steps") == "null"
    expect refusal(challenge(ann, "bo")) == "409 match_open"

    skip_ahead(day)
    for reply in [ann.get(path), bo.get(path)] {
      expect reply.text_at("winner") == "cleaner" and reply.int_at("cleaner_points") == 3_500
      expect reply.int_at("faults.size") == 1 and reply.int_at("steps.size") == 1
    }

    // A match that's withdrawn isn't a turn.
    second = challenge(bo, "ann")
    expect second.text_at("spoiler") == "bo"
    _ = ann.delete(path_of(second))
    again = arrange(ann, bo)
    expect bo.post("{again}/faults", all_in_grams).status() == 200

    skip_ahead(day * 8)
    expect challenge(bo, "ann").text_at("spoiler") == "ann"
  })
}

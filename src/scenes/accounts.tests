// Joining, logging in and leaving.
import tasks
import server/scenarios { anonymous, becomes_true, day, wait }
import ../main { with_server }
import ./helpers {
  all_in_grams, arrange, challenge, log_in, path_of, refusal, sign_up, skip_ahead, spoiled_match,
  to_kilograms,
}

test "a name has one member, and logging out ends just that session" with scenarios {
  with_server(() => {
    ann = sign_up("ann")
    expect refusal(anonymous().post("/join", "name=ANN&password=another+password", :form))
      == "409 taken"

    wrong = anonymous().post("/login", "name=ann&password=another+password", :form)
    unknown = anonymous().post("/login", "name=zed&password=another+password", :form)
    expect refusal(wrong) == "401 bad_password"
    expect unknown.status() == 401 and unknown.body == wrong.body

    again = log_in("ann")
    expect again.post("/logout", "").status() == 204
    expect again.get("/matches").status() == 401
    expect ann.get("/matches").status() == 200
    expect anonymous().get("/healthz").status() == 200
  })
}

test "an old session needs the password to delete the account" with scenarios {
  with_server(() => {
    ann = sign_up("ann")
    wait(day)
    expect ann.delete("/me").status() == 403
    expect ann.call("DELETE", "/me", `{"password":"ann password"}`).status() == 204
  })
}

test "a player who leaves is withdrawn from a match that hasn't begun" with scenarios {
  with_server(() => {
    (ann, bo) = (sign_up("ann"), sign_up("bo"))
    path = arrange(ann, bo)
    expect bo.delete("/me").status() == 204
    expect becomes_true(1m, () => ann.get(path).status() == 404)
  })
}

test "a match can't begin just after its cleaner has left" with scenarios {
  with_server(() => {
    (ann, bo) = (sign_up("ann"), sign_up("bo"))
    path = arrange(ann, bo)
    simulate(only: [], () => {
      expect bo.delete("/me").status() == 204
      expect ann.post("{path}/faults", all_in_grams).status() == 404
    })
  })
}

// The library removes a member's matches in a later change, so these requests race with that.
test "whoever leaves before a match begins, it's gone at once from its routes" with scenarios {
  with_server(() => {
    (ann, bo) = (sign_up("ann"), sign_up("bo"))
    path = path_of(challenge(ann, "bo"))
    if each(false, true) { _ = bo.post("{path}/accept", "") }
    (leaver, other) = each((ann, bo), (bo, ann))
    requests = [
      ("GET", "", ""),
      ("GET", "/sample", ""),
      ("GET", "/nights", ""),
      ("GET", "/nights/1/debrief", ""),
      ("GET", "/nights/1/mistakes", ""),
      ("POST", "/accept", ""),
      ("POST", "/faults", all_in_grams),
      ("POST", "/preview", to_kilograms),
      ("PUT", "/steps", to_kilograms),
      ("DELETE", "", ""),
    ]

    statuses = simulate(only: [], () => {
      expect leaver.delete("/me").status() == 204
      tasks.map(requests, ((method, part, body)) => other.call(method, path + part, body).status())
    })

    expect statuses == List.filled(requests.size, 404)
  })
}

test "a match plays out after a player has left" with scenarios {
  with_server(() => {
    (ann, bo) = (sign_up("ann"), sign_up("bo"))
    path = spoiled_match(ann, bo)
    expect bo.delete("/me").status() == 204
    skip_ahead(day * 7)
    over = ann.get(path)
    expect over.text_at("winner") == "spoiler" and over.json_at("cleaner") == "null"

    // Taking the name doesn't take over the match.
    newcomer = sign_up("bo")
    for part in ["", "/sample", "/nights", "/nights/1/debrief", "/nights/1/mistakes"] {
      expect ann.get("{path}{part}").status() == 200
      expect newcomer.get("{path}{part}").status() == 404
    }
  })
}

// Stores that older versions wrote. Never write those again.
import codec
import sha256
import server/scenarios { day, kill, move_clock, start }
import ../main { with_stopped_server }
import ./helpers {
  challenge, log_in, newest_match, path_of, refusal, reports, sign_up, skip_ahead, step_list,
  waiting_at,
}

// Starts the server on 3 March at 10:00, on a store that an older version wrote.
fn with_upgraded_server(store: [(Str, [u8])], scenario: fn()) {
  with_stopped_server(() => {
    for (name, contents) in store { scenarios.write_file("data/{name}", contents) }
    move_clock(day * 2 + 1h)
    start([])
    scenario()
  })
}

// A store that was written before nights kept their steps, by a scene that ended on 3 March. Ann
// put every weight in grams. Bo deleted every row on night 1, and went back to kilograms on
// night 2.
const old_store: [(Str, [u8])] = embed "../old_store/"

test "nights from before steps were kept have no debrief, and later ones do" with scenarios {
  with_upgraded_server(old_store, () => {
    (ann, bo) = (log_in("ann"), log_in("bo"))
    path = newest_match(ann)
    for (days, phase) in [(1, "cleaning"), (4, "finished")] {
      skip_ahead(day * days)
      kill()
      start([])
      expect ann.get(path).text_at("phase") == phase
      expect reports(ann, path)[..3]
        == [[0, 500, 4_000, -12_000], [500, 0, 0, 500], [500, 0, 0, 500]]
      for part in ["1/debrief", "2/debrief", "1/mistakes", "2/mistakes"] {
        for player in [ann, bo] {
          expect refusal(player.get("{path}/nights/{part}")) == "409 no_debrief"
        }
      }

      third = bo.get("{path}/nights/3/debrief")
      expect third.json_at("by_step.0.step") == bo.get(path).json_at("steps.0")
      expect third.int_at("by_step.size") == 1 and third.int_at("by_step.0.rescued") == 500
    }

    expect ann.get("{path}/nights/3/mistakes").int_at("rows.size") == 0
    expect sign_up("cy").get("{path}/nights/1/debrief").status() == 404
  })
}

test "a match that an older version stored says whose move it is" with scenarios {
  with_upgraded_server(old_store, () => {
    bo = log_in("bo")
    path = newest_match(bo)
    expect waiting_at(bo, path) == "null"
    expect bo.put("{path}/steps", step_list([])).status() == 200
    expect waiting_at(bo, path) == "you"
  })
}

// A store that was written while two shifts could strike one parcel, by a scene that ended on
// 3 March. Ann shifted the price twice, at 90% of post, and Bo shifts it back. They've had two
// nights. A third member is named bob@example.com.
const two_shifts_store: [(Str, [u8])] = embed "../two_shifts_store/"

// The expected values are what the version that wrote the store answered.
test "two shifts that were already in play carry on as before" with scenarios {
  with_upgraded_server(two_shifts_store, () => {
    (ann, bo) = (log_in("ann"), log_in("bo"))
    path = newest_match(ann)
    fingerprints = ["sample", "nights", "nights/1/debrief", "nights/2/debrief"].map(part => {
      bodies = ann.get("{path}/{part}").body + bo.get("{path}/{part}").body
      copy codec.hex(sha256.sha256(bodies))[..16]
    })

    expect fingerprints
      == ["70525876806f2ce3", "4525d08c93a01383", "69583728ac74f497", "61f89efef8cd3ea9"]

    skip_ahead(day * 5)
    expect reports(ann, path).map(night => (night[0], night[1]))
      == [(50, 162), (54, 192), (38, 165), (45, 179), (52, 154), (61, 155), (76, 154)]
  })
}

test "a member named by an email address can be challenged, whenever they joined" with scenarios {
  with_upgraded_server(two_shifts_store, () => {
    (ann, earlier, _) = (log_in("ann"), log_in("bob@example.com"), sign_up("cy@home"))
    made = challenge(ann, "BOB@example.com")
    expect made.status() == 201
    path = path_of(made)
    expect waiting_at(earlier, path) == "you" and earlier.post("{path}/accept", "").status() == 200

    expect challenge(earlier, "cy@home").status() == 201
    expect refusal(challenge(earlier, "bob@example.com")) == "422 own_name"
    expect refusal(challenge(earlier, "nobody@example.com")) == "422 unknown_opponent"
  })
}

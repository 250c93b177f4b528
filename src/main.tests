// A scene runs the real server on a simulated network, disk and clock. This file starts it, and has
// the tests that try every route. The rest are in scenes/, by subject.
import server/access_test { Customer }
import server/request_search
import server/scenarios { day }
import ./scenes/helpers {
  all_in_grams, arrange, challenge, log_in, sign_up, skip_ahead, step_list, to_kilograms,
}

pub fn with_server(scene: fn()) { scenarios.run(main, scene) }

// The scene starts the server itself, once it has set the clock or the disk.
pub fn with_stopped_server(scene: fn()) { scenarios.run(main, autostart: false, scene) }

// A customer is three people who play each other. The next two tests find each route by themselves.
fn set_up_customer(name: Str) -> Customer {
  (host, rival, friend) = (sign_up(name), sign_up("{name}-rival"), sign_up("{name}-friend"))
  path = arrange(host, rival)
  _ = host.post("{path}/faults", all_in_grams)
  _ = rival.post("{path}/preview", to_kilograms)
  _ = rival.put("{path}/steps", to_kilograms)

  // These two can still be withdrawn, and the second can be accepted.
  _ = arrange(host, friend)
  _ = challenge(friend, "{name}-rival")

  spare = log_in(name)
  Customer {
    people: [host, rival, friend],
    leavers: [(spare, spare.new_request("POST", "/logout", ""))],
  }
}

test "each route keeps one group's matches from another" with scenarios {
  set_time_limit(5m)

  // Any member may be challenged by name.
  access_test.run(with_server, set_up_customer, [
    :shared_input("POST /matches", "opponent"),
    :untested("/matches/:id/nights/:n/*"),  // The next test has those.
  ])
}

// This moves the clock, which would end the other customer's match too, so it's kept apart.
fn set_up_finished_match(name: Str) -> Customer {
  (host, rival) = (sign_up(name), sign_up("{name}-rival"))
  path = arrange(host, rival)
  _ = host.post("{path}/faults", all_in_grams)
  sign = `{"repair":{"do":"set","column":"note","text":"NAME"}}`.replace("NAME", name)
  _ = rival.put("{path}/steps", step_list([sign]))
  skip_ahead(day * 8)
  _ = host.get("{path}/nights/1/debrief")
  _ = host.get("{path}/nights/1/mistakes?limit=1")
  Customer { people: [host, rival] }
}

test "a finished match is explained to no other group" with scenarios {
  set_time_limit(5m)
  access_test.run(with_server, set_up_finished_match, [
    :shared_input("POST /matches", "opponent"),
    :untested("/matches/:id/accept"),
    :untested("/matches/:id/faults"),
    :untested("/matches/:id/steps"),
    :untested("DELETE /matches/:id"),
    :untested("DELETE /me"),
  ])
}

test "no sequence of requests breaks a rule" (seed: request_search.Seed) with scenarios {
  request_search.run(with_server, seed, set_up_customer)
}

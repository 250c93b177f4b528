// Paging through the list of matches, with and without its filter.
import tasks
import server/scenarios { Reply, TestClient, day, kill, start, wait }
import ../main { with_server }
import ./helpers {
  all_in_cents, all_in_grams, arrange, challenge, delete_all, log_in, match_path, sign_up,
  skip_ahead, step_list, waiting,
}

// Ann, Cy and Di challenge Bo, in that order, and then he challenges Eve.
fn busy_bo() -> TestClient {
  bo = sign_up("bo")
  for name in ["ann", "cy", "di"] { expect challenge(sign_up(name), "bo").status() == 201 }
  _ = sign_up("eve")
  expect challenge(bo, "eve").status() == 201
  bo
}

// Returns whom Bo plays in each match on a page.
fn rivals(page: Reply) -> List<Text> {
  List.filled_by(page.int_at("matches.size"), i => {
    spoiler = page.text_at("matches.{i}.spoiler")
    if spoiler == "bo" { page.text_at("matches.{i}.cleaner") } else { spoiler }
  })
}

fn ids_on(page: Reply) -> List<Text> {
  List.filled_by(page.int_at("matches.size"), i => page.text_at("matches.{i}.id"))
}

// Follows `next` to the end of a list. Only the last page may be short.
fn ids_in_pages(player: TestClient, filter: Str, limit: Int) -> List<Text> {
  var ids = List<Text>(), from = ""
  loop {
    page = player.get("/matches?{filter}&limit={limit}&from={from}")
    ids.append(ids_on(page))
    if page.json_at("next") == "null" { return ids }
    expect page.int_at("matches.size") == limit
    from = page.text_at("next")
  }
}

test "a filtered list pages through just its own matches, newest first" with scenarios {
  with_server(() => {
    bo = busy_bo()
    first = bo.get("/matches?waiting_for=you&limit=2")
    expect rivals(first) == ["di", "cy"]
    second = bo.get("/matches?waiting_for=you&limit=2&from={first.text_at("next")}")
    expect rivals(second) == ["ann"] and second.json_at("next") == "null"
    expect rivals(bo.get("/matches")) == ["eve", "di", "cy", "ann"]

    // No empty page follows a full one, though he has older matches.
    theirs = bo.get("/matches?waiting_for=opponent&limit=1")
    expect rivals(theirs) == ["eve"] and theirs.json_at("next") == "null"

    for other_list in ["/matches?limit=9", "/matches?waiting_for=opponent"] {
      expect bo.get("{other_list}&from={first.text_at("next")}").body == bo.get(other_list).body
    }
  })
}

test "answering challenges between pages skips and repeats none" with scenarios {
  (method, part, status) = each(("POST", "/accept", 200), ("DELETE", "", 204))
  with_server(() => {
    bo = busy_bo()
    ids = ids_on(bo.get("/matches"))
    first = bo.get("/matches?waiting_for=you&limit=1")
    expect rivals(first) == ["di"]
    for id in ids[1..3] {
      expect bo.call(method, match_path(id) + part, "").status() == status
    }

    second = bo.get("/matches?waiting_for=you&limit=1&from={first.text_at("next")}")
    expect rivals(second) == ["ann"] and second.json_at("next") == "null"
  })
}

// The library removes a member's matches in a later change, so these requests race with that.
test "a match that's withdrawn by leaving at once waits for nobody" with scenarios {
  with_server(() => {
    (ann, bo, cy) = (sign_up("ann"), sign_up("bo"), sign_up("cy"))
    whom = each("you", "opponent")
    for (rival, name) in [(cy, "cy"), (ann, "ann")] {
      made = if whom == "you" { challenge(rival, "bo") } else { challenge(bo, name) }
      expect made.status() == 201
    }

    (filtered, full) = simulate(only: [], () => {
      expect ann.delete("/me").status() == 204
      tasks.all(() => bo.get("/matches?waiting_for={whom}&limit=1"), () => bo.get("/matches"))
    })

    expect rivals(filtered) == ["cy"] and filtered.json_at("next") == "null"
    expect full.body.count("\"waiting_for\":\"{whom}\"") == 1
  })
}

test "a match that still waits is on one page, whatever moves race with the reads" with scenarios {
  with_server(() => {
    bo = busy_bo()
    (ids, ann, eve) = (ids_on(bo.get("/matches")), log_in("ann"), log_in("eve"))
    [with_eve, with_di, with_cy, with_ann] = ids else panic("he has four matches")
    (listed, statuses) = simulate(
      only: [],
      () => tasks.all(
        () => ids_in_pages(bo, "waiting_for=you", 1),
        () => tasks.all(
          () => bo.post("{match_path(with_di)}/accept", "").status(),
          () => eve.post("{match_path(with_eve)}/accept", "").status(),
          () => ann.delete(match_path(with_ann)).status(),
        ),
      ),
    )

    expect statuses == (200, 200, 204)
    expect listed.has(with_cy)
    expect listed == ids.filter(id => listed.has(id))
    expect ids_in_pages(bo, "waiting_for=you", 1) == [with_eve, with_cy]
  })
}

// Twenty steps of eight conditions and a `replace`, with every text 100 bytes long.
fn longest_steps() -> Text {
  four = List.filled(4, `{"test":"equals","column":"id","text":"TEXT"}`).join(",")
  repair = `{"do":"replace","column":"note","find":"TEXT","text":"TEXT"}`
  step = "\{\"when\":[{four}],\"unless\":[{four}],\"repair\":{repair}}"
  step_list(List.filled(20, step[..])).replace("TEXT", "x".repeat(100))
}

test "long steps make a page short, and following next still gives each match once" with scenarios {
  set_time_limit(2m)
  with_server(() => {
    bo = sign_up("bo")
    var made = List<Text>()
    for i in 0..45 {
      wait(10m, jumps: 1)  // Sign-ups have a rate limit.
      rival = sign_up("rival{i}")
      path = arrange(rival, bo)
      made.push(rival.post("{path}/faults", all_in_cents).text_at("id"))
    }

    // A match that's in a filtered list shows no steps, so those pages are full.
    expect ids_in_pages(bo, "waiting_for=you", 40) == made.reversed()

    for id in made {
      expect bo.put("{match_path(id)}/steps", longest_steps()).status() == 200
    }

    first = bo.get("/matches?limit=50")
    rest = bo.get("/matches?limit=50&from={first.text_at("next")}")
    expect first.int_at("matches.size") == 34 and rest.json_at("next") == "null"
    expect ids_on(first) + ids_on(rest) == made.reversed()
  })
}

type Member = ann | bo | cy
type Stage = invited | spoiling | no_steps | has_steps | finished
data ModelMatch { id: Text, challenged: Member, spoiler: Member, cleaner: Member, stage: Stage }

fn ModelMatch.has(self, member: Member) -> Bool { member == @spoiler or member == @cleaner }

fn ModelMatch.told_to(self, member: Member) -> Str {
  awaited = match @stage {
    :invited => @challenged
    :spoiling => @spoiler
    :no_steps if member == @cleaner => @cleaner  // Rule 4 keeps this from the spoiler.
    else => return "null"
  }

  if awaited == member { "you" } else { "opponent" }
}

// Makes the next move in a match that isn't over. Once the faults are in, steps go in and out.
fn ModelMatch.advance(edit self, clients: [TestClient]) {
  path = match_path(@id)
  (reply, stage) = match @stage {
    :invited => (clients[Int(@challenged)].post("{path}/accept", ""), Stage.spoiling)
    :spoiling => (clients[Int(@spoiler)].post("{path}/faults", all_in_grams), Stage.no_steps)
    :no_steps => (clients[Int(@cleaner)].put("{path}/steps", delete_all), Stage.has_steps)
    else => (clients[Int(@cleaner)].put("{path}/steps", step_list([])), Stage.no_steps)
  }

  expect reply.status() == 200
  @stage = stage
}

// `moves` are made in the pair's open match, and the first is a challenge if they have none.
type MoveCount = Int where 1 <= it <= 5
type Action = moves(Member, Member, MoveCount) | withdraw(Member) | week | crash
type Actions = List<Action> where it.size <= 10

fn act(action: Action, clients: [TestClient], edit model: List<ModelMatch>) {
  match action {
    :moves(one, other, count) => if one != other {
      for _ in 0..count {
        last = model.find_last_where(it => it.has(one) and it.has(other))
        if last is some(at) and model[at].stage is not :finished {
          model[at].advance(clients)
          continue
        }

        id = challenge(clients[Int(one)], other.name).text_at("id")
        swaps = last is some(at) and model[at].spoiler == one
        (spoiler, cleaner) = if swaps { (other, one) } else { (one, other) }
        model.push(ModelMatch { id, challenged: other, spoiler, cleaner, stage: :invited })
      }
    }
    :withdraw(member) => {
      at = model.find_where(it => it.has(member) and it.stage is :invited | :spoiling) else return
      expect clients[Int(member)].delete(match_path(model.remove(at).id)).status() == 204
    }
    :week => {
      skip_ahead(day * 8)
      for edit game in model {
        if game.stage is :no_steps | :has_steps { game.stage = :finished }
      }
    }
    :crash => {
      kill()
      start([])
    }
  }
}

test "the field and the filter agree with a plain list" (actions: Actions) with scenarios {
  set_time_limit(5m)
  with_server(() => {
    var model = List<ModelMatch>(), clients = Member.all.map(member => sign_up(member.name))
    for action in actions {
      act(action, clients, edit model)

      // Several weeks could outlast a session.
      if action is :week { clients = Member.all.map(member => log_in(member.name)) }
      for member in Member.all {
        (player, mine) = (clients[Int(member)], model.reversed().filter(it => it.has(member)))
        expect ids_on(player.get("/matches")) == mine.map(it => it.id)
        for game in mine {
          expect waiting(player.get(match_path(game.id))) == game.told_to(member)
        }

        for whom in ["you", "opponent"] {
          expect ids_in_pages(player, "waiting_for={whom}", 1)
            == mine.filter(it => it.told_to(member) == whom).map(it => it.id)
        }
      }
    }
  })
}

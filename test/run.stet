// Runs the built server, with real sockets and files, on the largest faults and steps that it
// takes. Its clock can't be moved, so this plays the nights itself while the server is stopped.
import clock
import exec
import json { Json }
import settings
import unix
import web
import server/rules
import server/saved_state
import /src/state { database }

data Login is Json { name: Text, password: Text }
data Joined is Json { token: Text }
data Started is Json { id: Text }
data Table is Json { rows: List<List<Text>> }
data Submitted is Json { steps: List<json.RawJson> }
data Debrief is Json { by_step: List<json.RawJson>, by_fault: List<json.RawJson> }
data Mistakes is Json { rows: List<json.RawJson>, next: Text? }

// Starts the server, and waits until it says that it's ready.
fn start() -> exec.Child {
  program = settings.program("PROGRAM") else panic("PROGRAM isn't set")
  options = exec.Start { output: :pipe, error: :inherit, overrides: exec.any_environment() }
  :started(server) = exec.start(program, options) else panic("the server didn't start")
  if Exec.stream(server, :output)?.next() is none { panic("the server didn't start") }
  server
}

fn join(url: Url, name: Str) -> web.Client {
  var api = web.Client { site: web.site(url) }
  login = Login { name, password: "a long password" }
  token = api.post_json<Joined>("/join", json.encode(login)).token
  api.auth = web.bearer_from_secret(copy token, url)
  api
}

fn repeated(item: Str, count: Size) -> Text { List.filled(count, item).join(",") }

// Eight faults can't all be sure to strike a sample, so this tries new matches until they do.
fn spoiled_match(ann: web.Client, bo: web.Client) -> Text {
  fault = `{"kind":"near_duplicate","column":"customer","percent":12}`
  faults: Text = "\{\"faults\":[{repeated(fault, 8)}]}"
  for _ in 0..20 {
    id = ann.post_json<Started>("/matches", `{"opponent":"bo"}`).id
    _ = bo.post("/matches/{id}/accept", :json("\{}"))
    _ = ann.post("/matches/{id}/faults", :json(faults)) catch e {
      if e.status != 422 { fail e }
      _ = ann.request("/matches/{id}", web.Request { method: "DELETE" })
      continue
    }

    return id
  }

  panic("the faults were always refused")
}

// Every condition is tested, and every step puts one more mark into every name, which is then as
// long as a cell can be.
fn longest_steps() -> Text {
  text = `\u0001`.repeat(100)
  when = repeated(`{"test":"is_date","column":"ordered"}`, 4)
  unless = repeated(`{"test":"equals","column":"id","text":"TEXT"}`.replace("TEXT", text), 4)
  repair = `{"do":"replace","column":"customer","find":" ","text":"TEXT"}`.replace(
    "TEXT",
    "# {text[12..]}",
  )
  step = "\{\"when\":[{when}],\"unless\":[{unless}],\"repair\":{repair}}"
  "\{\"steps\":[{repeated(step, 20)}]}"
}

type Later { time: Moment }

Later is Clock {
  fn now(self) -> Moment { @time }
  forward monotonic, monotonic_micros
}

// Looks in every eight hours, so that no night is reached very late.
fn play_the_week(id: Str) {
  today = Clock.now()
  for visit in 1..=24 {
    with Clock = Later { time: today + 8h * visit } {
      with saved_state.Store = database.open() {
        _ = database.change(
          rules.no_caller(),
          (state, tx) => state.matches.update(id, game => game.play_due_night(tx.now)),
        )
        database.close()
      }
    }
  }
}

fn within_a_second<T: Json + Owned>(player: web.Client, path: Url) -> T {
  began = Clock.monotonic()
  reply = player.get_json<T>(path)
  if clock.since(began) > 1s { panic("the night took over a second to explain") }
  reply
}

fn read_last_night(player: web.Client, id: Str) {
  debrief = within_a_second<Debrief>(player, "/matches/{id}/nights/7/debrief")
  if (debrief.by_step.size, debrief.by_fault.size) != (20, 8) { panic("a move isn't explained") }

  var rows = 0, from: Text? = ""
  while from is some(cursor) {
    page =
      within_a_second<Mistakes>(player, "/matches/{id}/nights/7/mistakes?limit=200&from={cursor}")
    rows += page.rows.size
    from = page.next
  }

  if rows < 900 {
    panic("every row has a damaged name, and some aren't listed")
  }
}

fn main() {
  url = settings.url("URL") else panic("URL isn't set")
  var server = start()
  (ann, bo) = (join(url, "ann"), join(url, "bo"))
  id = spoiled_match(ann, bo)
  sample = bo.get_json<Table>("/matches/{id}/sample")
  if sample.rows.size < 48 { panic("a fault left no trace") }

  preview = bo.post_json<Table>("/matches/{id}/preview", longest_steps())
  if not preview.rows.all(row => row[1].count("#") == 20) { panic("a step didn't run") }
  if not preview.rows.all(row => row[1].size == 100) { panic("a name wasn't cut short") }
  _ = bo.request("/matches/{id}/steps", web.Request { method: "PUT", body: :json(longest_steps()) })

  // The match is really on the disk.
  _ = exec.stop(server, :kill, 0s)
  server = start()
  if bo.get_json<Table>("/matches/{id}/sample") != sample { panic("the sample has changed") }
  if bo.get_json<Submitted>("/matches/{id}").steps.size != 20 { panic("the steps are lost") }

  _ = exec.stop(server, :kill, 0s)
  play_the_week(id)
  server = start()
  read_last_night(ann, id)

  // On Windows, :term is a kill.
  stopped = exec.stop(server, :term, 10s)
  if stopped is not :exited(0) and Process.system() is not :windows {
    panic("the server didn't stop cleanly")
  }
}

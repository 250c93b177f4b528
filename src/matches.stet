// The routes that start, list, show and withdraw matches.
import error
import json { Json }
import server/http { Created, Reply, Request, Response, SignedIn }
import server/verbs { Verbs }
import ./access
import ./duel { Match, Refusal, WaitingFor }
import ./paging { Paging }
import ./refusals
import ./state { State, database }
import ./views { MatchView }

pub fn add_routes(edit router: http.Router<Text>) {
  router.write("POST /matches", challenge)
  router.read("GET /matches", list)
  router.read("GET /matches/:id", show)
  router.write("DELETE /matches/:id", withdraw)
}

const max_open_challenges = 20

data Challenge is Json { opponent: Text }

fn challenge(caller: SignedIn<Text>, request: Request, wanted: Challenge) -> Response {
  database.write(request, caller, (state, tx) => {
    // No mail is sent, so no address is ever confirmed, and `by_name` would find none of them.
    opponent = tx.members.any_by_name(wanted.opponent)
      else fail error.new(422, "nobody has that name", code: "unknown_opponent")

    game = next_match(state, tx.user_id, opponent.id)
    id = tx.new_id()
    state.matches.insert(id, game)
    Created(views.match_view(id, game, tx.user_id, tx.members)).respond()
  })
}

fn next_match(state: State, challenger: Str, opponent: Str) -> Match {
  // A match's seeds are drawn for it alone.
  claim before Match.new(_, _, _, given) { last duel.draw_seeds returned given }

  // The proof that players take turns, in `State.rules`, needs this.
  claim if succeeds and state.latest_match_between(result.spoiler, result.cleaner) is some(last) {
    last.phase() is :finished and last.spoiler != result.spoiler
  }

  if opponent == challenger {
    fail error.new(422, "you can't play against yourself", code: "own_name")
  }

  previous = state.latest_match_between(challenger, opponent)
  if previous is some(last) and last.phase() is not :finished {
    fail error.conflict("you two already have a match that isn't over", code: "match_open")
  }

  if state.matches.count_by(it => it.open_challenge, challenger) >= max_open_challenges {
    fail error.conflict(
      "{max_open_challenges} of your challenges are still open",
      code: "too_many_challenges",
    )
  }

  Match(challenger, opponent, previous, duel.draw_seeds())
}

data Filter { waiting_for: WaitingFor? }
Filter is http.Query { null_is_none = false }

data MatchList { matches: List<MatchView>, next: Text? }
MatchList is Json { writes_null = true }

fn list(caller: SignedIn<Text>, request: Request, filter: Filter, paging: Paging) -> MatchList {
  claim if succeeds and filter.waiting_for is some(whom) {
    every listed in result.matches { listed.waiting_for == whom }
  }

  people = database.members()
  database.read(request, state => {
    // Both are in the order of ids, so no move changes a match's place among the pages.
    oldest_first = match filter.waiting_for {
      some(whom) => state.matches.all_with_key(it => it.waiting, (caller.id, whom.name))
      none => state.matches.all_with_key(it => it.player, caller.id)
    }

    page = oldest_first.reversed().page(paging.from, paging.limit, (id, game) => {
      // The index still has a match that was withdrawn a moment ago, by a player's leaving.
      view = views.match_view(id, game, caller.id, people)
      if filter.waiting_for is none or view.waiting_for == filter.waiting_for { view } else { none }
    })

    MatchList { matches: page.items, next: page.next }
  })
}

fn show(caller: SignedIn<Text>, id: Str) -> MatchView {
  // This isn't `saved_match`, since the view has to have the same members as the lookup did.
  people = database.members()
  game = access.own_match(database.state(), people, caller.id, id)
  views.match_view(id, game, caller.id, people)
}

// This is also how a challenge is declined.
fn withdraw(caller: SignedIn<Text>, request: Request, id: Str) -> Response {
  database.write(request, caller, (state, tx) => {
    game = access.own_match(state, tx.members, tx.user_id, id)
    if game.has_begun() { fail refusals.explained(Refusal.wrong_phase(game.phase())) }
    state.matches.remove(id)
    http.empty(204)
  })
}

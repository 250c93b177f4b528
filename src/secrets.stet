// Proves that what a member is sent about a match doesn't depend on what's hidden from them.
// Nothing calls this code.
import error
import server/members { Members }
import ./access
import ./duel { Match, Refusal }
import ./game/faults { Faults }
import ./game/parcels { Row }
import ./game/steps { Steps }
import ./state { State }
import ./views { DebriefView, MatchView, MistakesView, NightsView }

// What the routes ask of a match. Add a case for each new one. A preview is made from the sample
// and the request alone, and withdrawing reads only the phase, which `show` has.
pub type Ask =
  | show
  | sample
  | nights
  | accept
  | spoil(Faults)
  | submit(Steps)
  | debrief(number: Int)
  | mistakes(number: Int, from: Text, limit: Size)

type Answer =
  | view(MatchView)
  | rows(List<Row>)
  | nights(NightsView)
  | debrief(DebriefView)
  | mistakes(MistakesView)
  | refused(Refusal)

// Returns what the viewer is told, and the match as it is afterward.
fn outcome(
  take game: Match,
  viewer: Str,
  ask: Ask,
  id: Str,
  people: Members,
  now: Moment,
) -> (Answer, Match) {
  told = answer(edit game, viewer, ask, id, people, now) catch refusal { Answer.refused(refusal) }
  (told, game)
}

fn answer(
  edit game: Match,
  viewer: Str,
  ask: Ask,
  id: Str,
  people: Members,
  now: Moment,
) -> Answer {
  match ask {
    :show => {}
    :sample => return :rows(game.sample_for(viewer))
    :nights => return :nights(views.nights_view(game))
    :debrief(number) => return :debrief(views.debrief_view(game.debrief_for(viewer, number)))
    :mistakes(number, from, limit) =>
      return :mistakes(views.mistakes_view(game.mistakes_for(viewer, number), from, limit))
    :accept => game.accept(viewer)
    :spoil(wanted) => game.spoil(viewer, wanted, now)
    :submit(wanted) => game.submit_steps(viewer, wanted, now)
  }

  :view(views.match_view(id, game, viewer, people))
}

// A debrief counts what happened to a night's hidden rows, as its report does, and the mistakes
// show them once the match is over. So the three proofs below leave those out.
spec fn is_meant_to_tell(game: Match, viewer: Str, ask: Ask) -> Bool {
  game.role_of(viewer) is not none and match ask {
    :debrief(number) => 1 <= number <= game.nights.size
    :mistakes(_, _, _) => game.nights.size == 7
    else => false
  }
}

// Each of the next three takes two matches that differ only in a secret. The viewer gets the same
// answer from both, and they still differ only in that secret, so a series of requests is covered.

pub proof fn hidden_rows_change_no_answer(
  one: Match,
  other: Match,
  viewer: Str,
  ask: Ask,
  id: Str,
  people: Members,
  now: Moment,
) {
  require one.differs_only_in_hidden_seed(other) and not is_meant_to_tell(one, viewer, ask)
  require not one.is_due(now)
  claim if outcome(one, viewer, ask, id, people, now) returns first {
    if outcome(other, viewer, ask, id, people, now) returns second {
      identical(first.0, second.0) and first.1.differs_only_in_hidden_seed(second.1)
    }
  }
}

pub proof fn steps_change_no_answer(
  one: Match,
  other: Match,
  viewer: Str,
  ask: Ask,
  id: Str,
  people: Members,
  now: Moment,
) {
  require one.differs_only_in_steps(other) and not is_meant_to_tell(one, viewer, ask)
  require viewer != one.cleaner and one.nights.size < 7
  claim if outcome(one, viewer, ask, id, people, now) returns first {
    if outcome(other, viewer, ask, id, people, now) returns second {
      identical(first.0, second.0) and first.1.differs_only_in_steps(second.1)
    }
  }

  duel.same_reports_same_points(one.nights, other.nights)
}

// The sample's rows and each night's report are meant to show what the faults did.
pub proof fn faults_change_no_answer(
  one: Match,
  other: Match,
  viewer: Str,
  ask: Ask,
  id: Str,
  people: Members,
  now: Moment,
) {
  require one.differs_only_in_faults(other) and not is_meant_to_tell(one, viewer, ask)
  require viewer != one.spoiler and one.nights.size < 7 and ask is not :sample
  require not one.is_due(now)
  claim if outcome(one, viewer, ask, id, people, now) returns first {
    if outcome(other, viewer, ask, id, people, now) returns second {
      identical(first.0, second.0) and first.1.differs_only_in_faults(second.1)
    }
  }
}

type Lookup = found(Match) | refused(error.Error)

fn look_up(state: State, people: Members, viewer: Str, id: Str) -> Lookup {
  :found(access.own_match(state, people, viewer, id) catch refusal { return :refused(refusal) })
}

// Whichever match someone asks for, they can't tell whether other people's match is there.
pub fn others_match_changes_no_answer(
  edit state: State,
  people: Members,
  viewer: Str,
  asked_id: Str,
  id: Str,
) -> ProofOnly<Bool> fails nothing {
  claim result

  game = state.matches.get(id) else return proof_only(true)
  if viewer == game.spoiler or viewer == game.cleaner { return proof_only(true) }
  before = look_up(state, people, viewer, asked_id)
  state.matches.remove(id)
  after = look_up(state, people, viewer, asked_id)
  proof_only(identical(before, after))
}

// The stored data, and the rules that it follows. Rows are kept in memory, and each change is
// synced to a log on disk before its response is sent.
import server/saved_state { Tx }
import server/store
import ./duel { Match }

pub data MatchIndexes {
  player: store.Index<Text>,
  waiting: store.Index<(Text, Text)>,  // A player, and the name of their `waiting_for`.
  pair: store.Index<(Text, Text)>,
  open_challenge: store.Index<Text>,
  night: store.Due,
}

pub MatchIndexes is store.Indexes<Text, Match> {
  fn add_keys(edit self, _id: Text, game: Match) {
    for player in [game.spoiler, game.cleaner] {
      @player.add(player)
      if game.waiting_for(player) is some(whom) { @waiting.add((player, whom.name)) }
    }

    @pair.add(pair_key(game.spoiler, game.cleaner))
    if game.phase() is not :finished { @open_challenge.add(game.challenger) }
    @night.add(game.next_night)
  }
}

fn pair_key(one: Str, other: Str) -> (Text, Text) {
  if one < other { (one, other) } else { (other, one) }
}

// Ids come from `tx.new_id()`, so matches are in the order of their challenges.
pub type State {
  pub matches: store.Table<Text, Match, store.InMemory, MatchIndexes> = store.Table(),
}

pub State is store.Tables

pub const database = saved_state.Database<State>.new()

pub fn State.latest_match_between(self, one: Str, other: Str) -> Match? {
  @matches.all_with_key(it => it.pair, pair_key(one, other)).reversed().limit(1).values().pop()
}

// Withdraws a removed member from the matches that haven't begun. The others are their opponents'
// too, so those stay. The library calls it as that member.
pub fn State.remove_member(edit self, edit tx: Tx, member: Str) {
  if member != tx.user_id { panic("only a member's own leaving withdraws their matches") }
  State { matches: _ } = self  // A new table won't compile until it's listed here.
  for id in @matches.all_with_key(it => it.player, member).keys() {
    if @matches.get(id) is some(game) and not game.has_begun() { @matches.remove(id) }
  }
}

pub State is saved_state.Stored {
  keeps_members = true

  // This runs after every change, whichever route or job made it. If a rule is broken, nothing is
  // saved. Each `proved require` has the prover show that none breaks it, and only works here, so
  // it can't go in a helper.
  fn rules(before: State, after: State, edit tx: Tx) {
    State { matches: _ } = after  // A new table won't compile until it's listed here.

    is_fair_challenge = tx.keeps_rule(
      "a match is between its challenger and someone else",
      all_added(before, after, game => game.is_new_challenge_by(tx.user_id)),
    )
    proved require is_fair_challenge

    takes_turns = tx.keeps_rule(
      "two players take turns, one match at a time",
      all_added(before, after, game => before.is_next_turn(game)),
    )
    proved require takes_turns

    is_own_move = tx.keeps_rule(
      "nobody makes another player's move",
      all_edited(before, after, (was, game) => game.has_only_moves_by(tx.user_id, was))
        and all_removed(before, after, was => was.role_of(tx.user_id) is not none),
    )
    proved require is_own_move

    keeps_the_past = tx.keeps_rule(
      "what has been played can't be taken back",
      all_edited(before, after, (was, game) => game.keeps_its_past(was))
        and all_removed(before, after, was => not was.has_begun()),
    )
    proved require keeps_the_past

    is_within_deadlines = tx.keeps_rule(
      "there are at most seven nights, none is played early, and no steps come in late",
      all_edited(before, after, (was, game) => {
        game.has_at_most_seven_nights()
          and game.plays_no_night_early(was, tx.now)
          and game.takes_no_late_steps(was, tx.now)
      }),
    )
    proved require is_within_deadlines

    no_night_is_late = tx.keeps_rule(
      "no night is played over 12 hours late",
      all_edited(before, after, (was, game) => game.plays_no_night_over_12h_late(was, tx.now)),
    )
    proved require no_night_is_late

    nights_stay_put = tx.keeps_rule(
      "nights are set 12 to 36 hours ahead and then fall daily, and only an outage moves one",
      all_edited(before, after, (was, game) => game.moves_nights_only_for_outage(was, tx.now)),
    )
    proved require nights_stay_put
  }
}

inline fn all_added(before: State, after: State, holds: fn(Match) -> Bool) -> Bool {
  after.matches.all_changes(before.matches, (_, was, now) => match (was, now) {
    (none, some(game)) => holds(game)
    _ => true
  })
}

// `holds` is given the match as it was, and as it is.
inline fn all_edited(before: State, after: State, holds: fn(Match, Match) -> Bool) -> Bool {
  after.matches.all_changes(before.matches, (_, was, now) => match (was, now) {
    (some(earlier), some(game)) => holds(earlier, game)
    _ => true
  })
}

inline fn all_removed(before: State, after: State, holds: fn(Match) -> Bool) -> Bool {
  after.matches.all_changes(before.matches, (_, was, now) => match (was, now) {
    (some(earlier), none) => holds(earlier)
    _ => true
  })
}

fn State.is_next_turn(self, game: Match) -> Bool {
  last = @latest_match_between(game.spoiler, game.cleaner) else return true
  last.phase() is :finished and last.spoiler != game.spoiler
}

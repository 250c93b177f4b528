// The stored data, and the rules that it follows. Rows are kept in memory, and each change is
// synced to a log on disk before its response is sent.
import server/saved_state { Tx }
import server/store
import ./duel { Match }

pub data MatchIndexes {
  player: store.Index<Text>,
  waiting: store.Index<(Text, Text)>,  // A player, and the name of their `waiting_for`.
  pair: store.Index<(Text, Text)>,
  open_challenge: store.Index<Text>,
  night: store.Due,
}

pub MatchIndexes is store.Indexes<Text, Match> {
  fn add_keys(edit self, _id: Text, game: Match) {
    for player in [game.spoiler, game.cleaner] {
      @player.add(player)
      if game.waiting_for(player) is some(whom) { @waiting.add((player, whom.name)) }
    }

    @pair.add(pair_key(game.spoiler, game.cleaner))
    if game.phase() is not :finished { @open_challenge.add(game.challenger) }
    @night.add(game.next_night)
  }
}

fn pair_key(one: Str, other: Str) -> (Text, Text) {
  if one < other { (one, other) } else { (other, one) }
}

// Ids come from `tx.new_id()`, so matches are in the order of their challenges.
pub type State {
  pub matches: store.Table<Text, Match, store.InMemory, MatchIndexes> = store.Table(),
}

pub State is store.Tables

pub const database = saved_state.Database<State>.new()

pub fn State.latest_match_between(self, one: Str, other: Str) -> Match? {
  @matches.all_with_key(it => it.pair, pair_key(one, other)).reversed().limit(1).values().pop()
}

// Withdraws a removed member from the matches that haven't begun. The others are their opponents'
// too, so those stay. The library calls it as that member.
pub fn State.remove_member(edit self, edit tx: Tx, member: Str) {
  if member != tx.user_id { panic("only a member's own leaving withdraws their matches") }
  State { matches: _ } = self  // A new table won't compile until it's listed here.
  for id in @matches.all_with_key(it => it.player, member).keys() {
    if @matches.get(id) is some(game) and not game.has_begun() { @matches.remove(id) }
  }
}

pub State is saved_state.Stored {
  keeps_members = true

  // This runs after every change, whichever route or job made it. If a rule is broken, nothing is
  // saved.
  fn rules(before: State, after: State, edit tx: Tx) {
    State { matches } = after  // A new table won't compile until it's listed here.

    fair_challenge = matches.all_changes(before.matches, (_, was, now) => match (was, now) {
      (none, some(game)) => game.is_new_challenge_by(tx.user_id)
      _ => true
    })

    kept_fair_challenge =
      tx.keeps_rule("a match is between its challenger and someone else", fair_challenge)
    proved require kept_fair_challenge

    turns_are_taken = matches.all_changes(before.matches, (_, was, now) => match (was, now) {
      (none, some(game)) => {
        last = before.latest_match_between(game.spoiler, game.cleaner) else return true
        last.phase() is :finished and last.spoiler != game.spoiler
      }
      _ => true
    })

    kept_turns_are_taken =
      tx.keeps_rule("two players take turns, one match at a time", turns_are_taken)
    proved require kept_turns_are_taken

    own_moves = matches.all_changes(before.matches, (_, was, now) => match (was, now) {
      (some(earlier), some(game)) => game.has_only_moves_by(tx.user_id, earlier)
      (some(earlier), none) => earlier.role_of(tx.user_id) is not none
      (none, _) => true
    })

    kept_own_moves = tx.keeps_rule("nobody makes another player's move", own_moves)
    proved require kept_own_moves

    past_is_kept = matches.all_changes(before.matches, (_, was, now) => match (was, now) {
      (some(earlier), some(game)) => game.keeps_its_past(earlier)
      (some(earlier), none) => not earlier.has_begun()
      (none, _) => true
    })

    kept_past_is_kept = tx.keeps_rule("what has been played can't be taken back", past_is_kept)
    proved require kept_past_is_kept

    on_schedule = matches.all_changes(before.matches, (_, was, now) => match (was, now) {
      (some(earlier), some(game)) => game.is_on_schedule(earlier, tx.now)
      _ => true
    })

    kept_on_schedule =
      tx.keeps_rule("no night is played early, and no steps come in late", on_schedule)
    proved require kept_on_schedule

    none_is_late = matches.all_changes(before.matches, (_, was, now) => match (was, now) {
      (some(earlier), some(game)) => game.has_no_late_night(earlier, tx.now)
      _ => true
    })

    kept_none_is_late = tx.keeps_rule("no night is played over 12 hours late", none_is_late)
    proved require kept_none_is_late

    calendar_is_kept = matches.all_changes(before.matches, (_, was, now) => match (was, now) {
      (some(earlier), some(game)) => game.keeps_its_calendar(earlier, tx.now)
      _ => true
    })

    kept_calendar_is_kept = tx.keeps_rule("only an outage moves a night", calendar_is_kept)
    proved require kept_calendar_is_kept
  }
}

// What players are sent. Replies have their own types, so that a field that's added to the stored
// Match isn't sent by accident.
import json { Json }
import server/members { Members }
import ./duel { Match, Phase }

// A name is none once its player has left.
pub data MatchView { id: Text, phase: Phase, challenger: Text?, spoiler: Text?, cleaner: Text? }
pub MatchView is Json { writes_null = true }

pub fn match_view(id: Str, game: Match, people: Members) -> MatchView {
  MatchView {
    id,
    phase: game.phase(),
    challenger: people.get(game.challenger)?.name,
    spoiler: people.get(game.spoiler)?.name,
    cleaner: people.get(game.cleaner)?.name,
  }
}

// What anyone may know about the game.
import json { Json }
import server/http { Anyone }
import server/verbs { Verbs }
import ./game/parcels { Column }

pub fn add_routes(edit router: http.Router<Text>) { router.read("GET /rules", show) }

data ColumnRule { name: Column, rule: Text }
data Rulebook is Json { columns: List<ColumnRule> }

fn show(_: Anyone) -> Rulebook {
  Rulebook { columns: Column.all.map(column => ColumnRule { name: column, rule: column.rule }) }
}

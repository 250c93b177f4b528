// What anyone may know about the game.
import json { Json }
import server/http { Anyone }
import server/verbs { Verbs }
import ./game/faults { Kind }
import ./game/parcels { Column }
import ./game/referee

pub fn add_routes(edit router: http.Router<Text>) { router.read("GET /rules", show) }

data ColumnRule { name: Column, rule: Text }
data FaultOffer { kind: Kind, rate: Int, columns: List<Column>, effect: Text }
data Rulebook is Json { columns: List<ColumnRule>, budget: Int, faults: List<FaultOffer> }

fn show(_: Anyone) -> Rulebook {
  Rulebook {
    columns: Column.all.map(column => ColumnRule { name: column, rule: column.rule }),
    budget: referee.budget,
    faults: Kind.all.map(offer),
  }
}

fn offer(kind: Kind) -> FaultOffer {
  FaultOffer {
    kind,
    rate: kind.rate,
    columns: Column.all.filter(column => faults.fits(kind, column)),
    effect: kind.effect,
  }
}

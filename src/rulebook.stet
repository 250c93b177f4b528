// What anyone may know about the game.
import json { Json }
import server/http { Anyone }
import server/verbs { Verbs }
import ./game/faults { Kind }
import ./game/parcels { Column }
import ./game/referee
import ./game/steps { Condition, Repair }

pub fn add_routes(edit router: http.Router<Text>) { router.read("GET /rules", show) }

data ColumnRule { name: Column, rule: Text }
data FaultOffer { kind: Kind, rate: Int, columns: List<Column>, effect: Text }
data MenuItem<T> { example: T, meaning: Text }

data Rulebook is Json {
  columns: List<ColumnRule>,
  budget: Int,
  faults: List<FaultOffer>,
  conditions: List<MenuItem<Condition>>,
  repairs: List<MenuItem<Repair>>,
}

fn show(_: Anyone) -> Rulebook {
  Rulebook {
    columns: Column.all.map(column => ColumnRule { name: column, rule: column.rule }),
    budget: referee.budget,
    faults: Kind.all.map(offer),
    conditions: menu<Condition>(conditions),
    repairs: menu<Repair>(repairs),
  }
}

fn offer(kind: Kind) -> FaultOffer {
  FaultOffer {
    kind,
    rate: kind.rate,
    columns: Column.all.filter(column => faults.fits(kind, column)),
    effect: kind.effect,
  }
}

// Reading each example back keeps the menu true to what the routes accept.
fn menu<T: Json>(items: [(Str, Str)]) -> List<MenuItem<T>> {
  items.map(((example, meaning)) => MenuItem {
    example: json.try_decode<T>(example) else panic("an example on the menu can't be read"),
    meaning,
  })
}

const conditions: [(Str, Str)] = [
  (`{"test":"equals","column":"note","text":""}`, "The cell is exactly this text."),
  (`{"test":"contains","column":"customer","text":"MC"}`, "The cell has this text in it."),
  (`{"test":"is_number","column":"note"}`, "The cell is a number."),
  (`{"test":"above","column":"weight_kg","number":30}`, "The cell is a larger number."),
  (`{"test":"below","column":"price_usd","number":4}`, "The cell is a smaller number."),
  (`{"test":"is_date","column":"ordered"}`, "The cell is a real date, as YYYY-MM-DD."),
  (
    `{"test":"days_apart","from":"ordered","to":"delivered","min":1,"max":14}`,
    "Both are dates, and the second is min to max days after the first.",
  ),
]

const repairs: [(Str, Str)] = [
  (`{"do":"trim","column":"depot"}`, "Removes the spaces around the cell."),
  (`{"do":"lower_case","column":"depot"}`, "LEEDS becomes leeds."),
  (`{"do":"title_case","column":"customer"}`, "ADA MCKAY becomes Ada Mckay."),
  (`{"do":"replace","column":"price_usd","find":",","text":"."}`, "Replaces the first match."),
  (`{"do":"set","column":"depot","text":"leeds"}`, "Overwrites the cell."),
  (
    `{"do":"divide","column":"weight_kg","by":1000}`,
    "Divides a number, and rounds it half up to two decimals.",
  ),
  (`{"do":"swap_day_month","column":"ordered"}`, "2026-14-03 becomes 2026-03-14."),
  (`{"do":"swap_columns","column":"ordered","other":"delivered"}`, "The two cells change places."),
  (`{"do":"shift_left","column":"depot"}`, "Drops this cell, and moves the later ones left."),
  (`{"do":"delete_row"}`, "Deletes the row."),
  (
    `{"do":"merge_duplicates","on":["customer","ordered"]}`,
    "Merges rows that agree in these columns into the first, which keeps its own values.",
  ),
]

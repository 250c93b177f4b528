import ./examples { changed, parcel }

fn holds(condition: Str) -> Bool { json.decode<Condition>(condition).holds(parcel()) }

test holds {
  `{"test":"equals","column":"depot","text":"leeds"}`                        => true
  `{"test":"equals","column":"depot","text":"Leeds"}`                        => false
  `{"test":"contains","column":"customer","text":"Mc"}`                      => true
  `{"test":"contains","column":"customer","text":"mc"}`                      => false
  `{"test":"is_number","column":"weight_kg"}`                                => true
  `{"test":"is_number","column":"note"}`                                     => false
  `{"test":"above","column":"weight_kg","number":5.24}`                      => true
  `{"test":"above","column":"weight_kg","number":5.25}`                      => false
  `{"test":"below","column":"weight_kg","number":5.26}`                      => true
  `{"test":"below","column":"weight_kg","number":5.25}`                      => false
  `{"test":"below","column":"note","number":1}`                              => false
  `{"test":"is_date","column":"ordered"}`                                    => true
  `{"test":"is_date","column":"id"}`                                         => false
  `{"test":"days_apart","from":"ordered","to":"delivered","min":11,"max":11}` => true
  `{"test":"days_apart","from":"delivered","to":"ordered","min":1,"max":14}` => false
  `{"test":"days_apart","from":"ordered","to":"note","min":-999,"max":999}`  => false
}

fn repaired(note: Str, repair: Str) -> Text {
  var row = changed(parcel(), :note, note)
  expect json.decode<Repair>(repair).apply(edit row) == :stays
  expect row == changed(parcel(), :note, row.get(:note))
  row.get(:note)
}

test repaired {
  " a b ", `{"do":"trim","column":"note"}`                          => "a b"
  "LEEDS", `{"do":"lower_case","column":"note"}`                    => "leeds"
  "ada MCKAY é", `{"do":"title_case","column":"note"}`              => "Ada Mckay é"
  "1,2,3", `{"do":"replace","column":"note","find":",","text":"."}` => "1.2,3"
  "12", `{"do":"replace","column":"note","find":",","text":"."}`    => "12"
  "a", `{"do":"set","column":"note","text":"b"}`                    => "b"
  "5250", `{"do":"divide","column":"note","by":1000}`               => "5.25"
  "11.57", `{"do":"divide","column":"note","by":2.20462}`           => "5.25"
  "0.05", `{"do":"divide","column":"note","by":2}`                  => "0.03"
  "gift", `{"do":"divide","column":"note","by":2}`                  => "gift"
  "9e13", `{"do":"divide","column":"note","by":0.00001}`            => "9e13"
  "2026-14-03", `{"do":"swap_day_month","column":"note"}`           => "2026-03-14"
}

test "nothing is divided by zero" {
  expect json.decode<Repair>(`{"do":"divide","column":"note","by":0}`) fails json.Error { .. }
}

test "cells can be swapped, and shifted left" {
  var row = parcel()
  _ = Repair.swap_columns(TwoColumns { column: :ordered, other: :delivered }).apply(edit row)
  _ = Repair.shift_left(InColumn { column: :weight_kg }).apply(edit row)
  expect row.cells[4..].join("|") == "2026-03-15|2026-03-04|12.50|gift|"
}

fn note_is(text: Snippet) -> Condition { :equals(WithText { column: :note, text }) }

fn with_notes(notes: [Str]) -> List<Row> { notes.map(note => changed(parcel(), :note, note)) }

test "a step needs every `when`, and no `unless`" {
  (yes, no) = (note_is("gift"), note_is(""))
  expect Step { when: [yes, yes], unless: [no, no], repair: :delete_row }.picks(parcel())
  expect not Step { when: [yes, no], repair: :delete_row }.picks(parcel())
  expect not Step { unless: [no, yes], repair: :delete_row }.picks(parcel())
}

test "rows are followed through deletions and merges" {
  steps = [
    Step { when: [note_is("x")], repair: :delete_row },
    Step { unless: [note_is("c")], repair: :merge_duplicates(MergeKey { on: [:note] }) },
    Step { when: [note_is("a")], repair: :delete_row },
  ]

  cleaned = run(steps, with_notes(["x", "a", "b", "c", "a", "b", "c"]))
  expect cleaned.rows == with_notes(["b", "c", "c"])
  expect cleaned.went_to == [none, none, some(0), some(1), none, some(0), some(2)]
}

test "steps can't lengthen a cell past 100 bytes" {
  zeros = "0".repeat(100)
  grow = Step { repair: :replace(Replacement { column: :note, find: "0", text: zeros }) }
  expect run(List.filled(max_steps, grow), with_notes(["0"])).rows[0].get(:note).size == 100
}

test "a cell is cut short between two characters" {
  replace = `{"do":"replace","column":"note","find":"a","text":"TEXT"}`
  expect repaired("aé", replace.replace("TEXT", "b".repeat(98))) == "b".repeat(98) + "é"
  expect repaired("aé", replace.replace("TEXT", "b".repeat(99))) == "b".repeat(99)
}

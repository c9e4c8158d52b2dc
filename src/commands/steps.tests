// Generated histories of commands.
import server/scenarios
import ../fixtures { Small }
import ../main { five_column_header, january }
import ../rows { Kind }

// With so few names, steps often repeat, correct or void one another, and some are refused.
pub type Colour = red | white
pub type FewIds = Int where 0 <= it <= 2
pub data DrawnRow { kind: Kind, id: FewIds, variety: Colour, day: Small, extra: FewIds }
pub type DrawnRows = List<DrawnRow> where it.size <= 3

pub type Step =
  | variety(Colour, shelf_life: FewIds, extra_spacing: FewIds)
  | record(DrawnRow, is_correction: Bool)
  | void(Kind, FewIds)
  | rename(Kind, id: FewIds, new_id: FewIds)
  | load(DrawnRows, is_correction: Bool)

pub type Steps = List<(Step, Bool)> where it.size <= 10

pub fn DrawnRow.cells(self) -> List<Text> {
  [@kind.name, "R{@id}", @variety.name, january(@day), "{1 + @extra}"]
}

// Writes the file that the command reads, if there's one.
pub fn Step.prepare(self) -> Text {
  match self {
    :variety(name, shelf_life, extra) => "variety {name} {shelf_life} --marker-every {1 + extra}"
    :record(row, is_correction) => row.cells().join(" ") + correcting(is_correction)
    :void(kind, id) => "void {kind} R{id}"
    :rename(kind, id, new_id) => "rename {kind} R{id} R{new_id}"
    :load(drawn, is_correction) => {
      lines_of_file = drawn.map(row => row.cells().join(",") + "\n")
      scenarios.write_file("rows.csv", five_column_header + lines_of_file.join(""))
      "load rows.csv" + correcting(is_correction)
    }
  }
}

// Its command and subject, as `changes` lists them.
pub fn Step.cause(self) -> Text {
  match self {
    :variety(name, _, _) => "variety,{name}"
    :record(row, _) => "{row.kind},R{row.id}"
    :void(kind, id) => "void {kind},R{id}"
    :rename(kind, id, new_id) => "rename {kind},R{id} to R{new_id}"
    :load(_, _) => "load,rows.csv"
  }
}

fn correcting(is_correction: Bool) -> Str {
  if is_correction { " --correct" } else { "" }
}

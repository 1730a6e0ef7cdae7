// The office's rounds. Each has a sorting frame of its own, which began with `first_shelves`.
pub table Round | number: Int | district: Str | first_shelves: Int {
  minster       | 1           | "Minster"     | 7
  orchards      | 2           | "Orchards"    | 8
  riverside     | 3           | "Riverside"   | 6
  commons       | 4           | "Commons"     | 6
}

pub fn Round.title(self) -> Text { "Round {@number}" }

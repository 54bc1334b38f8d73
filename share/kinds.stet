// The machines and people that crews are made of.

pub table Kind | singular: Str  | plural: Str     | is_machine: Bool {
  excavator    | "excavator"    | "excavators"    | true
  loader       | "loader"       | "loaders"       | true
  bulldozer    | "bulldozer"    | "bulldozers"    | true
  grader       | "grader"       | "graders"       | true
  dump_truck   | "dump truck"   | "dump trucks"   | true
  boom_truck   | "boom truck"   | "boom trucks"   | true
  mixer        | "cement mixer" | "cement mixers" | true
  chainsaw     | "chainsaw"     | "chainsaws"     | true
  water_pump   | "water pump"   | "water pumps"   | true
  generator    | "generator"    | "generators"    | true
  foreman      | "foreman"      | "foremen"       | false
  operator     | "operator"     | "operators"     | false
  driver       | "driver"       | "drivers"       | false
  lineman      | "lineman"      | "linemen"       | false
  carpenter    | "carpenter"    | "carpenters"    | false
  mason        | "mason"        | "masons"        | false
  plumber      | "plumber"      | "plumbers"      | false
  welder       | "welder"       | "welders"       | false
  laborer      | "laborer"      | "laborers"      | false
}

// As in "1 foreman" or "2 foremen".
pub fn Kind.counted(self, count: Int) -> Text { count.with_noun(@singular, @plural) }

// As in "Dump trucks".
pub fn Kind.heading(self) -> Text { @plural[..1].upper_ascii() + @plural[1..] }

pub const max_count = 999

pub type Count = Int where 1 <= it <= max_count, "Enter a number from 1 to 999."

pub data Need { key kind: Kind, count: Count }

// What one crew needs for a day.
pub type Recipe = List<Need>
  where is_recipe(it), "Add at least one machine or person, and each kind only once."

pub fn is_recipe(needs: [Need]) -> Bool {
  not needs.is_empty() and Kind.all.all(kind => needs.count(need => need.kind == kind) <= 1)
}

// As in "1 excavator, 1 operator and 4 laborers".
pub fn describe(needs: [Need]) -> Text {
  in_words(needs.map(need => need.kind.counted(need.count)))
}

// As in "Bato, Viga and Virac".
pub fn in_words(items: [Text]) -> Text {
  if items.size <= 1 { return items.join("") }
  "{items[..items.size - 1].join(", ")} and {items[items.size - 1]}"
}

expect Kind.foreman.counted(2) == "2 foremen"
expect Kind.dump_truck.heading() == "Dump trucks"
expect in_words(["Bato"]) == "Bato"
expect in_words(["Bato", "Viga", "Virac"]) == "Bato, Viga and Virac"

// The few names that everyone shares.
import json { Json }

pub type Sex = male | female
pub Sex is Json

pub table Forename | sex: Sex | usual: Str {
  john             | :male    | "John"
  william          | :male    | "William"
  thomas           | :male    | "Thomas"
  richard          | :male    | "Richard"
  mary             | :female  | "Mary"
  elizabeth        | :female  | "Elizabeth"
  ann              | :female  | "Ann"
  sarah            | :female  | "Sarah"
}

pub fn forenames_for(sex: Sex) -> List<Forename> { Forename.all.filter(name => name.sex == sex) }

// Each study is of one of these.
pub const family_surnames: List<Text> = [
  "Thackwray", "Pellingham", "Ashcombe", "Whitlowe", "Haythorne", "Farrowby", "Quillick",
]

// The neighbors whom the family marries.
pub const other_surnames: List<Text> = [
  "Baker", "Carter", "Clarke", "Cooper", "Fletcher", "Green", "Hill", "Mason", "Reed", "Shepherd",
  "Taylor", "Turner", "Walker", "Webb", "White", "Wright",
]

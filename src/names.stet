// The few names that everyone shares.
import json { Json }

pub type Sex = male | female
pub Sex is Json

pub table Forename | sex: Sex | usual: Str {
  john             | :male    | "John"
  william          | :male    | "William"
  thomas           | :male    | "Thomas"
  richard          | :male    | "Richard"
  mary             | :female  | "Mary"
  elizabeth        | :female  | "Elizabeth"
  ann              | :female  | "Ann"
  sarah            | :female  | "Sarah"
}

// The other ways in which clerks write a name.
pub table variants(name: Forename) -> List<Text> {
  :john      => ["Jno.", "Johannes", "Jon"]
  :william   => ["Wm.", "Gulielmus", "Will"]
  :thomas    => ["Thos.", "Tomas", "Tom"]
  :richard   => ["Richd.", "Ricardus", "Dick"]
  :mary      => ["Maria", "Marey", "Molly"]
  :elizabeth => ["Eliz.", "Elisabeth", "Betty"]
  :ann       => ["Anne", "Anna", "Nancy"]
  :sarah     => ["Sara", "Sarey", "Sally"]
}

pub fn forenames_for(sex: Sex) -> List<Forename> { Forename.all.filter(name => name.sex == sex) }

// Each study is of one of these.
pub const family_surnames: List<Text> = [
  "Thackwray", "Pellingham", "Ashcombe", "Whitlowe", "Haythorne", "Farrowby", "Quillick",
]

// The neighbors whom the family marries.
pub const other_surnames: List<Text> = [
  "Baker", "Carter", "Clarke", "Cooper", "Fletcher", "Green", "Hill", "Mason", "Reed", "Shepherd",
  "Taylor", "Turner", "Walker", "Webb", "White", "Wright",
]

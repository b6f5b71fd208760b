// The few names that everyone shares.
import json { Json }

pub type Sex = male | female
pub Sex is Json

pub table Forename | sex: Sex | usual: Str  | latin: Str {
  john             | :male    | "John"      | "Johannes"
  william          | :male    | "William"   | "Gulielmus"
  thomas           | :male    | "Thomas"    | "Thoma"
  richard          | :male    | "Richard"   | "Ricardus"
  mary             | :female  | "Mary"      | "Maria"
  elizabeth        | :female  | "Elizabeth" | "Elisabetha"
  ann              | :female  | "Ann"       | "Anna"
  sarah            | :female  | "Sarah"     | "Sara"
}

// The other ways in which clerks write a name in English.
pub table variants(name: Forename) -> List<Text> {
  :john      => ["Jno.", "Jack", "Jon"]
  :william   => ["Wm.", "Willm.", "Will"]
  :thomas    => ["Thos.", "Tomas", "Tom"]
  :richard   => ["Richd.", "Rich.", "Dick"]
  :mary      => ["Marey", "Molly", "Polly"]
  :elizabeth => ["Eliz.", "Elisabeth", "Betty"]
  :ann       => ["Anne", "Annie", "Nancy"]
  :sarah     => ["Sarey", "Sarrah", "Sally"]
}

pub fn Forename.is_known_as(self, written: Str) -> Bool {
  written == @usual or written == @latin or variants(self).has(written)
}

pub fn forenames_for(sex: Sex) -> List<Forename> { Forename.all.filter(name => name.sex == sex) }

// Each study is of one of these.
pub const family_surnames: List<Text> = [
  "Thackwray", "Pellingham", "Ashcombe", "Whitlowe", "Haythorne", "Farrowby", "Quillick",
]

// The neighbors whom the family marries.
pub const other_surnames: List<Text> = [
  "Baker", "Carter", "Clarke", "Cooper", "Fletcher", "Green", "Hill", "Mason", "Reed", "Shepherd",
  "Taylor", "Turner", "Walker", "Webb", "White", "Wright",
]

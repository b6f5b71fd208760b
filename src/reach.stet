// How many points a set of records makes possible.
import ./family { PersonId }
import ./records { Record, entries_in }
import ./relationships { attested }
import ./scoring { points_per_relationship }

// What a score's `possible_points` would be if these records were the whole archive.
pub fn within_reach(held: [Record], subjects: [PersonId]) -> Int {
  entries = entries_in(held)
  people = entries.group_by(entry => subjects[entry])
  entries.size - people.size + points_per_relationship * attested(held, subjects).size
}

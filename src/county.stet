// Where and when the game is set.
import json { Json }

pub const first_year = 1700
pub const last_year = 1899
pub const census_years: List<Int> = [1841, 1851, 1861, 1871, 1881, 1891]

pub type Year = Int where first_year <= it <= last_year

// The parishes lie along one river, in this order.
pub type Parish = aldwick | brindle | coldmere | dunstoke | elmsey
pub Parish is Json

pub fn Parish.neighbors(self) -> List<Parish> {
  Parish.all.filter(other => (Int(other) - Int(self)).abs() == 1)
}

expect Parish.aldwick.neighbors() == [:brindle]
expect Parish.coldmere.neighbors() == [:brindle, :dunstoke]

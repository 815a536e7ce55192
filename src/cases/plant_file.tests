// Writes the plant files for the cases in this folder, so that a case gives only what's special
// about it. These aren't the program's types, and a field that's none is left out of the file.
import json { Json }

pub data Grid { columns: Int = 40, rows: Int = 40, cell_m: Int = 2 }
pub data Cell { column: Int, row: Int }

// Only a rose's winds have a name and a percent.
pub data Wind {
  name: Text? = none,
  percent: F64? = none,
  from_degrees: Int,
  speed_m_per_s: F64,
  wander_degrees: Int = 0,
  stability: Text? = none,
}

pub data Leak { name: Text, cell: Cell, rate_g_per_s: Int, deadline_s: Int? }
pub data Site { name: Text, cell: Cell, cost: F64, avoid: Bool? }

pub data PlantFile is Json {
  grid: Grid = Grid {},
  wind: Wind? = none,
  winds: List<Wind>? = none,
  alarm_mg_per_m3: Int = 25,
  deadline_s: Int = 30,
  leaks: List<Leak>,
  sites: List<Site>,
}

pub fn PlantFile.json(self) -> Text { json.encode(self) }

// Steady winds, each named for where it blows from.
pub const west = Wind { from_degrees: 270, speed_m_per_s: 3 }
pub const light_east = Wind { from_degrees: 90, speed_m_per_s: 2 }
pub const east = Wind { from_degrees: 90, speed_m_per_s: 3 }
pub const south = Wind { from_degrees: 180, speed_m_per_s: 3 }

pub fn Wind.named(self, take name: Text, percent: F64) -> Wind { Wind { ..self, name, percent } }

pub fn leak(
  take name: Text,
  column: Int,
  row: Int,
  rate: Int = 20,
  deadline_s: Int? = none,
) -> Leak {
  Leak { name, cell: Cell { column, row }, rate_g_per_s: rate, deadline_s }
}

pub fn site(take name: Text, column: Int, row: Int, cost: F64, avoid: Bool? = none) -> Site {
  Site { name, cell: Cell { column, row }, cost, avoid }
}

// The pump's gas reaches one wall in each wind, and never the gate.
pub const two_winds = PlantFile {
  winds: [light_east.named("east", 20), west.named("west", 77.5)],
  leaks: [leak("pump", 20, 20)],
  sites: [
    site("west wall", 12, 20, cost: 500),
    site("east wall", 28, 20, cost: 900),
    site("gate", 20, 35, cost: 100),
  ],
}

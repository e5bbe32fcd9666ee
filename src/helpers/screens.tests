// Finding things on the screen, as a player would.
import ../spots { Spot, lanes }

// Names a spot by its row of the map, counted from 1, and its altitude.
pub fn at(row: Int, altitude: Int) -> Spot { Spot { step: (altitude - 3000) / 10, lane: row - 1 } }

// On mountain 1, the old forest's drift buries this spot.
pub const glade = at(4, 3030)

// Returns the keys that walk to the spot from anywhere.
pub fn keys_to(spot: Spot) -> Text {
  "HHHHHHHHkkkkkk" + "j".repeat(spot.lane) + "l".repeat(spot.step)
}

// These describe the cursor's spot, give the advice and list the keys.
pub const lines_under_map = 3

// Takes all of a screen's rows, as text or as runs.
pub fn map_rows<Row>(rows: [Row]) -> [Row] {
  rows.last_items(lanes + lines_under_map).first_items(lanes)
}

pub fn mark_at(screen: Str, spot: Spot) -> Char {
  map_rows(screen.lines())[spot.lane].char_list()[spot.step]
}

// This line has the news, or the advice if there's none.
pub fn advice_line(screen: Str) -> Text { screen.lines().last_items(2)[0].trim_end() }

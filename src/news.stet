// The wording of the news about the mountain. app.stet chooses which to give.
import ./mountain { first_year }
import ./spots { Step }
import ./units { altitude }
import ./weather { Weather }

pub fn of_win(year: Int) -> Text {
  "The forest has reached the summit, after {year - first_year} years!"
}

pub fn of_soil(line: Step) -> Text { "There's new soil to plant in, up to {altitude(line)}." }

pub fn of_tree_line(before: Step?, now: Step?) -> Text? {
  // Any change is news, whether or not there's a tree line before it or after.
  claim (result is none) == (now == before)

  if now == before { return none }
  line = now else return "The tree line is lost."
  verb = if before is some(was) and was > line { "falls back" } else { "rises" }
  "The tree line {verb} to {altitude(line)}."
}

pub fn of_weather(year: Int, weather: Weather) -> Text { "{year} had {weather_report(weather)}." }

fn weather_report(weather: Weather) -> Text {
  snow = match weather.snowfall {
    ..85 => "little snow"
    116.. => "heavy snow"
    else => "the usual snow"
  }

  wind = match weather.storminess {
    ..85 => "light winds"
    131.. => "a great gale"
    else => "steady winds"
  }

  summer = match weather.summer {
    ..90 => "a short summer"
    111.. => "a long summer"
    else => "a fair summer"
  }

  "{snow}, {wind} and {summer}"
}

// What's kept of a game, how it resumes, and how to tell that it needs saving again.
part of app

pub fn App.snapshot(self) -> Snapshot {
  Snapshot { mountain: @mountain, cursor: @cursor, season: @season, summit_year: @summit_year }
}

// The years are stopped, and no rock or question is in hand.
pub fn App.resume(take snapshot: Snapshot) -> App {
  claim result.mode is :slope and not result.is_running and result.lifted is none

  Snapshot { mountain, cursor, season, summit_year } = take snapshot
  notice = "Welcome back to {mountain.year}."
  App { mode: :slope, mountain, cursor, season, summit_year, notice }
}

pub proof fn resuming_restores_the_game(app: App) {
  spec back = App.resume(app.snapshot())
  claim identical(back.mountain, app.mountain)
  claim back.cursor == app.cursor and back.season == app.season
  claim back.summit_year == app.summit_year
}

// This changes whenever the snapshot does, and is much cheaper to make and to compare. It has a
// count in place of the mountain, and App claims that the count misses no change.
pub data Revision { mountain_changes: Size, cursor: Spot, season: Season, summit_year: Int? }

pub fn App.revision(self) -> Revision {
  Revision {
    mountain_changes: @mountain_changes,
    cursor: @cursor,
    season: @season,
    summit_year: @summit_year,
  }
}

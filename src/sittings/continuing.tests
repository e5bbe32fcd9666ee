// Leaving a game, and coming back to it.
import ../app { App }
import ../helpers/games { Game, Input }
import ../snapshot

test "leaving and coming back between any keys changes nothing" (seed: Int, inputs: List<Input>) {
  set_time_limit(120s)
  var stayed = Game.new(seed: seed), left = Game.new(seed: seed)
  for keys in ["HHHkkk"] + inputs.first_items(20).map(input => input.keys) + ["d"] {
    if left.app.screen is :slope and left.app.lifted is none {
      left.app = App.resume(snapshot.decode(left.saved()))
    }

    // A key that does nothing leaves the news as it was, and that isn't kept.
    (expected, shown) = (stayed.press(keys), left.press(keys))
    expect shown == expected or left.app.notice.starts_with("Welcome back")
    expect left.app.mountain.plots == stayed.app.mountain.plots
    expect left.saved() == stayed.saved()
  }
}

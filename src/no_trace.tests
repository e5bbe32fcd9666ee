import bytes

// There are only a few places, so that one piece of work often lands on another.
type Place = Int where 0 <= it < 5
type Deed = plant(Place) | move_rock(from: Place, to: Place) | fell(Place) | wait
type Turn = deed(Deed) | take_back | leave_and_return

fn spot_of(place: Place) -> Spot { Spot { step: place, lane: 0 } }

// The places have a rock, a stump, a living tree, another rock and open soil.
fn crowded_mountain() -> Mountain {
  var crowded = Mountain.new(1)
  crowded.move_rock(Spot { step: 12, lane: 1 }, spot_of(0))
  crowded.move_rock(Spot { step: 9, lane: 3 }, spot_of(3))
  crowded.pass_year()
  crowded.fell(spot_of(1))
  crowded.pass_year()
  crowded
}

fn App.go_to(edit self, place: Place) { @move_cursor(place - @cursor.step, -lanes) }

fn App.attempt(edit self, deed: Deed) {
  match deed {
    :plant(place) => {
      @go_to(place)
      @plant()
    }
    :move_rock(from, to) => {
      for place in [from, to] {
        @go_to(place)
        @lift_or_set_rock()
      }

      @put_rock_back()
    }
    :fell(place) => {
      @go_to(place)
      @ask_to_fell()
      @fell()
    }
    :wait => @pass_years(1)
  }
}

// This is the model, in which nothing is ever taken back. It's none if a deed is refused.
fn replayed(take model: Mountain, deeds: [Deed]) -> Mountain? {
  for deed in deeds {
    {
      match deed {
        :plant(place) => model.plant(spot_of(place))
        :move_rock(from, to) => model.move_rock(spot_of(from), spot_of(to))
        :fell(place) => model.fell(spot_of(place))
        :wait => model.pass_year()
      }
    } catch _ {
      return none
    }
  }

  model
}

test "a game is the same as one that never had the work that was taken back" (turns: List<Turn>) {
  set_time_limit(120s)
  start = crowded_mountain()
  var app = App.at(start), deeds = List<Deed>()
  for turn in turns.first_items(40) + List.filled(6, Turn.take_back) {
    match turn {
      :deed(deed) => {
        app.attempt(deed)
        if replayed(start, deeds + [deed]) is not none { deeds.push(deed) }
      }
      :take_back => {
        app.take_back()
        if deeds.last() is not some(:wait) { _ = deeds.pop() }
      }
      :leave_and_return => app = App.resume(snapshot.decode(app.snapshot().encode()))
    }

    expected = replayed(start, deeds) else panic("each of these deeds was allowed")
    expect bytes.encode(app.mountain) == bytes.encode(expected)
  }
}

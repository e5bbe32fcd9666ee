// Proofs that work leaves no trace once it's taken back.
part of app

// These three are only here to be proved. An identical mountain has the same weather to come, and
// the same earlier jobs, so they hold for each further take-back too.
pub fn planting_leaves_no_trace(take app: App) -> ProofOnly<Bool> {
  claim result

  before = copy app.mountain
  app.plant()
  if app.mountain.seeds_left < before.seeds_left { app.take_back() }
  proof_only(identical(app.mountain, before))
}

pub fn moving_leaves_no_trace(take app: App) -> ProofOnly<Bool> {
  claim result

  before = copy app.mountain
  app.lift_or_set_rock()
  if app.mountain.moves_left < before.moves_left { app.take_back() }
  proof_only(identical(app.mountain, before))
}

pub fn felling_leaves_no_trace(take app: App) -> ProofOnly<Bool> {
  claim result

  before = copy app.mountain
  app.fell()
  if app.mountain.moves_left < before.moves_left { app.take_back() }
  proof_only(identical(app.mountain, before))
}

import ./examples { sample, scene }
import ./samples { Scene }

type Length = kept | brief

// Adds a passage for each scene, ten seconds apart. Returns when each stage began, and its length.
fn times_of(passages: [(Scene, Length)]) -> List<(Int, Int)> {
  var steps = Steps.new()
  for i, (seen, length) in passages {
    var pile = Pile.new()
    pile.add(sample(seen, began: 10s * i))
    match length {
      :kept => steps.add_kept(Form.of(seen.shape), pile)
      :brief => steps.add_brief(Form.of(seen.shape), pile)
    }
  }

  steps.stages().map(found => (found.totals.began.seconds(), found.totals.lasted.seconds()))
}

const many = scene("fare", 8, 2)
const few = scene("fare", 2, 8)
const full = scene("fare", 8, 8)

test "opposite forms are apart only if both were kept" {
  expect times_of([(many, :kept), (few, :kept)]) == [(0, 10), (10, 10)]
  expect times_of([(many, :kept), (few, :brief)]) == [(0, 20)]
}

test "a brief passage joins its own step, whether that's earlier or later" {
  expect times_of([(few, :kept), (many, :kept), (few, :brief)]) == [(0, 20), (10, 10)]
  expect times_of([(few, :brief), (many, :kept), (few, :kept)]) == [(0, 20), (10, 10)]
}

test "a form that's opposite to neither joins the step before it, and links nothing" {
  expect times_of([(many, :kept), (full, :kept), (few, :kept)]) == [(0, 20), (20, 10)]
  expect times_of([(many, :kept), (few, :kept), (full, :kept)]) == [(0, 10), (10, 20)]
  expect times_of([(many, :kept), (full, :kept), (few, :kept), (full, :kept)])
    == [(0, 30), (20, 10)]
}

test "another program that runs after each step is still one stage" {
  clean = (scene("clean", 4, 4), each(Length.all))
  expect times_of([(many, :kept), clean, (few, :kept), clean]) == [(0, 10), (10, 20), (20, 10)]
}

import ./examples { scene }

fn form(workers: Int, threads: Int, program: Str = "fare") -> Form {
  Form.of(scene(program, workers, threads).shape)
}

fn are_opposite(a: (Int, Int), b: (Int, Int)) -> Bool { form(a.0, a.1).is_opposite(form(b.0, b.1)) }

test are_opposite {
  (4, 2), (2, 4)  => true
  (2, 4), (4, 2)  => true
  (2, 1), (1, 2)  => true
  (5, 2), (3, 8)  => false
  (16, 2), (2, 3) => false
  (8, 4), (2, 4)  => false
  (8, 4), (2, 1)  => false
}

expect not form(8, 2).is_opposite(form(2, 8, "clean"))

fn kept(samples: [(Int, Int)]) -> Form? {
  kept_through(samples.map(((workers, threads)) => form(workers, threads)))
}

test "a form is kept through flicker" {
  expect kept([(7, 4), (8, 4), (2, 1), (9, 3), (8, 4), (8, 4)]) == form(8, 4)
}

test "a form isn't kept by one sample, by part of the samples, or only at their ends" {
  expect kept([(8, 4)]) is none
  expect kept([(8, 1), (8, 4), (8, 4), (8, 4)]) is none
  expect kept([(8, 4), (8, 4), (8, 4), (2, 4)]) is none
  expect kept([(8, 4), (2, 4), (8, 1), (8, 4)]) is none
  expect kept_through([form(8, 4), form(8, 4, "clean")]) is none
}

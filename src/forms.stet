// Tells the steps of a job apart, by how many workers they have and how many threads are in each.
import ./division { Width }
import ./layers { Role, Shape }

pub data Form { roles: List<Role>, workers: Width, threads: Width }

pub fn Form.of(shape: Shape) -> Form {
  Form { roles: shape.roles, workers: shape.busy_processes, threads: shape.threads }
}

pub fn Form.size(self) -> Int { @workers * @threads }

pub fn Form.shares_a_program(self, other: Form) -> Bool {
  @roles.any(role => other.roles.has(role))
}

// A step that starts up or tails off only has less of each, so it can't explain this.
pub fn Form.is_opposite(self, other: Form) -> Bool {
  @shares_a_program(other)
    and ((is_double(@workers, other.workers) and is_double(other.threads, @threads))
      or (is_double(other.workers, @workers) and is_double(@threads, other.threads)))
}

pub fn Form.is_near(self, other: Form) -> Bool {
  @shares_a_program(other)
    and are_near(@workers, other.workers)
    and are_near(@threads, other.threads)
}

pub fn are_near(a: Width, b: Width) -> Bool { not is_double(a, b) and not is_double(b, a) }
fn is_double(more: Width, fewer: Width) -> Bool { more / 2 >= fewer }

// Returns the form that some samples in a row kept, allowing for flicker. That's their median, if
// the first, the last and two thirds in all are near it.
pub fn kept_through(samples: [Form]) -> Form? {
  [first, .., last] = samples else return none
  form = Form {
    roles: first.roles,
    workers: median(samples.map(sample => sample.workers)),
    threads: median(samples.map(sample => sample.threads)),
  }

  near = samples.count(sample => sample.is_near(form))
  if first.is_near(form) and last.is_near(form) and near * 3 >= samples.size * 2 {
    form
  } else {
    none
  }
}

fn median(counts: [Width]) -> Width { counts.sorted()[counts.size / 2] }

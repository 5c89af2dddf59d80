// What one sample saw, and the totals of several.
import ./attendance { Attendance, Roll }
import ./division { Width }
import ./holdings { Habits, Holdings, Measurement }
import ./knobs { Library }
import ./layers { Shape }
import ./procfs { Elapsed, Usage }
import ./suspects { Suspects }

pub table ProcessorLimit | description: Str {
  affinity               | "CPU affinity"
  quota                  | "the control group's CPU quota"
  option                 | "--cores"
}

// How many processors the job may use, and what sets that number.
pub data Processors { count: Width, limit: ProcessorLimit }

pub fn Processors.at_most(self, most: Width?, limit: ProcessorLimit) -> Processors {
  if most is some(count) and count < @count { Processors { count, limit } } else { self }
}

// One moment at which something was competing. `libraries` are those of its busy workers.
pub data Scene { shape: Shape, processors: Processors, asleep: Size, libraries: List<Library> = [] }

pub fn Scene.is_crowded(self) -> Bool { @shape.competitors > @processors.count }

pub data Sample {
  scene: Scene,
  began: Duration,  // from when the watching began
  lasted: Elapsed,
  used: Usage,  // by its competitors
  memory: Measurement,
  memory_is_borrowed: Bool = false,  // from a similar sample, which may have been another step's
  rolls: List<Roll> = [],
}

pub type Totals {
  pub readonly began: Duration,
  pub readonly lasted: Elapsed,
  pub readonly used: Usage,
  pub readonly most_threads: Width,  // that competed in one worker
  pub readonly libraries: List<Library>,
  pub readonly memory: Holdings,
  pub readonly memory_is_borrowed: Bool,
  pub readonly habits: Habits,
  pub readonly attendance: Attendance,
  pub readonly samples: ProofOnly<List<Sample>>,
}
  claim is_total(@lasted, @samples.sum(sample => sample.lasted.micros()))
  claim is_total(@used.ran, @samples.sum(sample => sample.used.ran.micros()))
  claim is_total(@used.queued, @samples.sum(sample => sample.used.queued.micros()))
  claim every sample in @samples { @began <= sample.began }
  claim any sample in @samples { @began == sample.began }
  claim every sample in @samples { @most_threads >= sample.scene.shape.threads }
  claim any sample in @samples { @most_threads == sample.scene.shape.threads }

  // It has the libraries of all of its own samples, and no others.
  claim every sample in @samples {
    every library in sample.scene.libraries { @libraries.has(library) }
  }
  claim every library in @libraries {
    any sample in @samples { sample.scene.libraries.has(library) }
  }

  // The memory is never understated. Borrowed figures only count if there are no others.
  claim @memory_is_borrowed == @samples.all(sample => sample.memory_is_borrowed)
  claim every sample in @samples {
    if sample.memory_is_borrowed == @memory_is_borrowed {
      @memory.budget <= sample.memory.budget
        and @memory.measurements.has(sample.memory)
        and every branch in sample.memory.branches { @memory.branches.has(branch) }
    }
  }

  // Nor is it overstated, since each figure is from one of those samples.
  claim any sample in @samples {
    sample.memory_is_borrowed == @memory_is_borrowed and @memory.budget == sample.memory.budget
  }
  claim every branch in @memory.branches {
    any sample in @samples {
      sample.memory_is_borrowed == @memory_is_borrowed and sample.memory.branches.has(branch)
    }
  }

// A Duration stops at 2^60 microseconds, which is 36,000 years.
spec fn is_total(time: Duration, micros: Int) -> Bool { time.micros() == min(micros, 1 << 60) }

pub fn Totals.of(sample: Sample) -> Totals {
  claim result.samples == [sample]

  Totals {
    began: sample.began,
    lasted: sample.lasted,
    used: sample.used,
    most_threads: sample.scene.shape.threads,
    libraries: sample.scene.libraries,
    memory: Holdings.of(sample.memory),
    memory_is_borrowed: sample.memory_is_borrowed,
    habits: Habits.of(sample.memory),
    attendance: Attendance.of(sample.rolls, sample.lasted),
    samples: proof_only([sample]),
  }
}

pub fn Totals.add(edit self, other: Totals) {
  claim @samples == old @samples + other.samples

  @samples = proof_only(@samples + other.samples)
  @began = min(@began, other.began)
  @lasted += other.lasted
  @used = @used.plus(other.used)
  @most_threads = max(@most_threads, other.most_threads)
  @libraries =
    Library.all.filter(library => @libraries.has(library) or other.libraries.has(library))
  @habits.add(other.habits)
  @attendance.add(other.attendance)

  if other.memory_is_borrowed and not @memory_is_borrowed { return }
  if @memory_is_borrowed and not other.memory_is_borrowed {
    @memory = other.memory
    @memory_is_borrowed = false
  } else {
    @memory.add(other.memory)
  }
}

pub fn Totals.keep_only(edit self, suspects: Suspects) {
  claim @samples == old @samples

  @memory.keep_only(suspects)
  @attendance.keep_only(suspects)
}

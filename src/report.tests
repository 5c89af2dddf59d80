import ./division { Width }
import ./examples { plenty, scene, squeezed, stage }
import ./samples { Scene }

fn report_on(stages: List<Stage>, min_threads: Width = 1) -> Text {
  var used = Usage {}
  for each_stage in stages { used = used.plus(each_stage.totals.used) }
  render(Findings {
    watched: 10s * stages.size,
    samples: 100 * stages.size,
    used,
    stages: stages.map(each_stage => each_stage.keeping(min_threads)),
  })
}

test "a calm stage and then a crowded one" {
  stages: List<Stage> = [
    stage(scene("clean", 1, 1, 16)),
    stage(scene("fare", 4, 16, 16), plenty, 10s),
  ]
  expect report_on(stages) == """
    Watched for 20.0s, in 200 samples.
    The job's threads ran for 170.0s and queued for 480.0s, which is 73% of the time that they wanted a processor.

    Stage 1: clean, for 10.0s from 0.0s
      1 busy thread at once on 16 processors (CPU affinity), queueing 0% of the time.
      Sleeping threads, which aren't counted: 1.

      Layer    Where     Seen
      threads  in clean     1

      Leave this stage as it is.

    Stage 2: fare, for 10.0s from 10.0s
      64 busy threads at once on 16 processors (CPU affinity), queueing 75% of the time.
      Sleeping threads, which aren't counted: 1.

      Layer    Where         Seen  Proposed  How
      workers  under xargs      4         4  xargs -P 4
      threads  in each fare    16         4
      in all                   64        16

      That needs about 41.0 MiB of the 8.0 GiB of memory that it may use, at 10.0 MiB for each worker.

    """
}

test "a job with little queueing gets no proposal" {
  text = report_on([stage(scene("fare", 2, 2))])
  expect text.ends_with("\nThere's little queueing, so leave the job as it is.\n")
  expect not text.contains("Proposed")
}

test "a job that was never busy" {
  expect report_on([]).ends_with("No sample caught a busy thread, so there's nothing to propose.\n")
}

test "too little memory" {
  text = report_on([stage(scene("fare", 4, 4), Memory { ..plenty, budget: 5 << 20 })])
  expect text.contains("With one worker it needs 11.0 MiB of memory, and it may use 5.0 MiB.")
  expect not text.contains("Proposed")
}

test "a tiny stage is only counted" {
  text = report_on([stage(scene("date", 1, 1)), stage(scene("fare", 16, 16))])
  expect text.contains("Stage 1: fare") and text.contains("Not shown: 1 stage with under 1%")
}

test "a program's name can't control the terminal or add a line" {
  text = report_on([stage(scene("a\u{1b}[2J\nb", 4, 4))])
  expect not text.contains("\u{1b}")
  expect text.lines().size == report_on([stage(scene("a", 4, 4))]).lines().size
}

// make runs copies of R, each of which computes too, and forks workers.
fn nested(outer: Int, inner: Int, threads: Int, processors: Int) -> Scene {
  var seen = scene("fare", outer * inner, threads, processors)
  seen.shape.layers = [
    Layer { launcher: "make", width: outer },
    Layer { launcher: "R", width: inner, launcher_is_busy: true },
  ]

  seen.shape.places = layers.places_of(examples.tree_of([2, 2], plenty))
  seen.libraries = [:openblas, :gnu_openmp]
  seen
}

test "each layer has its own row, and the totals cover them all" {
  expect report_on([stage(nested(2, 3, 8, 24))]).lines()[7..].join("\n") == """
      Layer      Where               Seen  Proposed  How
      launchers  under make             2         2  make -j 2
      workers    R and its children     3         3
      threads    in each fare           8         4  OPENBLAS_NUM_THREADS=4 OMP_NUM_THREADS=4
      in all                           48        24

      That needs about 61.0 MiB of the 8.0 GiB of memory that it may use, at 10.0 MiB for each worker.
    """
}

test "the launchers' sizes are shown beside the workers'" {
  expect launcher_sizes([]) == "" and launcher_sizes([0]) == ""
  expect launcher_sizes([5]) == "5 B for each launcher and "
  expect launcher_sizes([5, 0, 7])
    == "5 B for each launcher in layer 1, 7 B for each launcher in layer 3 and "
}

test "a stage that queued but fits" {
  text = report_on([squeezed(scene("fare", 2, 2))])
  expect text.contains("Leave this stage as it is: it fits.") and not text.contains("Proposed")
}

// The numbers in the Proposed column, as a reader would find them.
fn proposed_in(text: Str) -> List<Int> {
  lines = text.lines()
  top = lines.find_where(line => line.contains("Proposed")) else return []
  end = lines[top].size - "  How".size
  lines[top + 1..].filter_map(line => (try line.slice(end - "Proposed".size, end)).trim().to_int())
}

type Few = Int where 1 <= it <= 9

test "the widths that are printed fit the processors and the memory" (
  outer: Few,
  inner: Few,
  threads: Few,
  processors: Few,
  room: Few,
) {
  memory = Memory { budget: 5 + 10 * room, fixed: 5, per_worker: 10 }
  text = report_on([stage(nested(outer, inner, threads, processors), memory)])
  if outer * inner * threads <= processors {
    expect proposed_in(text).is_empty()
    return
  }

  [launchers, workers, in_each, in_all] = proposed_in(text) else panic("it's crowded")
  expect in_all == launchers * workers * in_each and in_all <= processors
  expect launchers * workers <= room
  expect text.contains("needs about {5 + 10 * launchers * workers} B of the {memory.budget} B")
}

test "each stage keeps the threads that were asked for, or those that it had" {
  stages: List<Stage> = [stage(scene("fare", 8, 1)), stage(scene("fare", 2, 6), plenty, 10s)]
  expect report_on(stages, min_threads: 3).split_text("\nStage ").map(proposed_in)
    == [[], [4, 1, 4], [1, 4, 4]]
}

test "the threads to keep are counted from a stage's widest sample, however brief" {
  briefly_wider = examples.stage_of([scene("fare", 4, 2), scene("fare", 4, 4)])
  (asked, seen, proposed) = each((1, 2, [4, 1, 4]), (2, 4, [2, 2, 4]), (3, 4, [1, 4, 4]))
  text = report_on([briefly_wider], min_threads: asked)
  expect proposed_in(text) == proposed and text.contains("in each fare     {seen}  ")
}

test "the launchers are filled first around the threads that are kept" {
  expect proposed_in(report_on([stage(nested(2, 2, 4, 4))], min_threads: 2)) == [2, 1, 2, 4]
}

test "too few processors for the threads that are to be kept" {
  text = report_on([stage(scene("fare", 2, 6))], min_threads: 8)
  expect text.lines().last_items(2).join("\n") == """
      No division fits. With one worker it needs 6 processors, and it may use 4.
      That's with 6 threads in each worker, for --min-threads.
    """
  expect not text.contains("Proposed")
}

test "little queueing never shows as 10%" {
  expect queued_percent(Usage { ran: 9.001s, queued: 1s }) == 9
  expect queued_percent(Usage { ran: 9s, queued: 1s }) == 10
}

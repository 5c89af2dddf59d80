// Words the end of `try`'s report.
import unicode
import unix { SignalKind }
import ./contest { Run, Verdict, Winner }
import ./division { Width }
import ./plan { Setting }
import ./recipe { Recipe }
import ./report { queued_percent, seconds }

pub type Conclusion =
  | first_failed(code: u8)
  | nothing_proposed
  | nothing_to_set
  | nothing_fits
  | judged(Verdict)
  | interrupted(SignalKind)

// `seen` has the numbers to show for those that couldn't be set.
pub data Scoreboard { recipe: Recipe, seen: Setting = Setting {}, runs: List<Run> = [] }

pub fn Scoreboard.render(self, conclusion: Conclusion) -> Text {
  var rows: List<List<Text>> = [["Workers", "Threads", "Time", "Queueing"]]
  for run in @runs {
    (workers, threads) = @numbers_of(run.setting)
    rows.push([workers, threads, seconds(run.time), "{queued_percent(run.used)}%", remark(run)])
  }

  "{unicode.format_table(rows, [:right, :right, :right, :right])}\n{@explain(conclusion)}"
}

fn Scoreboard.numbers_of(self, setting: Setting) -> (Text, Text) {
  (number(setting.workers else @seen.workers), number(setting.threads else @seen.threads))
}

fn number(count: Width?) -> Text {
  if count is some(known) { "{known}" } else { "-" }
}

fn remark(run: Run) -> Text {
  var remarks = List<Text>()
  if not run.is_trial { remarks.push("unchanged") }
  if run.code != 0 {
    remarks.push("failed with {run.code}")
  } else if run.is_trial and not run.fitted() {
    remarks.push("didn't fit")
  }

  remarks.join(", ")
}

fn Scoreboard.explain(self, conclusion: Conclusion) -> Text {
  match conclusion {
    :first_failed(_) => "The job failed as it is, so nothing was tried."
    :nothing_proposed => "The report proposes nothing, so nothing was tried."
    :nothing_to_set =>
      "Nothing can be set, so nothing was tried. The job loaded no library that's known, and its\n"
        + `arguments have no {workers} or {threads}.`
    :nothing_fits => "No setting fits, so nothing was tried."
    :interrupted(signal) => "Stopped by SIG{signal.name.upper_ascii()}, with no winner."
    :judged(:none_fitted) => "There's no winner: no trial succeeded and fitted, and the job as it is went over your limits."
    :judged(:no_gain) =>
      "There's no winner: no trial that succeeded and fitted saved a tenth of the time and half a\n"
        + "second. So leave the job as it is."
    :judged(:unconfirmed) =>
      "There's no winner: the job's second unchanged run didn't confirm the saving.\n"
        + "So leave the job as it is."
    :judged(:faster(winner)) => @announce(winner)
    :judged(:within_limits(winner)) =>
      "The job as it is went over --cores or --memory, so it wasn't run again.\n{@announce(winner)}"
  }
}

fn Scoreboard.announce(self, winner: Winner) -> Text {
  (workers, threads) = @numbers_of(winner.run.setting)
  "The winner is {workers} x {threads}. It {difference(winner)} against the unchanged job's"
    + " {seconds(winner.unchanged)}. To run it:\n\n{@recipe.shell_line(winner.run.setting, winner.run.variables)}"
}

fn difference(winner: Winner) -> Text {
  claim result.starts_with("saves ") == (winner.run.time < winner.unchanged)

  saved = winner.unchanged - winner.run.time
  if saved > 0s { "saves {seconds(saved)}" } else { "costs {seconds(0s - saved)}" }
}

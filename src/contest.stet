// Decides which trial wins, if any.
import exec
import ./plan { Setting }
import ./procfs { Elapsed, Usage }
import ./report { Findings }
import ./strain { Strain }
import ./survey { Options }

// One run of the job. If it isn't a trial, it was the job as it is.
pub data Run {
  setting: Setting,
  is_trial: Bool,
  variables: List<exec.Variable> = [],  // that were set for it
  code: u8,                             // as a shell would give it
  time: Elapsed,
  used: Usage = Usage {},
  strain: Strain = Strain {},
}

pub fn Run.fitted(self) -> Bool {
  not @strain.was_over_budget and @strain.crowded.micros() <= @time.micros() / 10
}

// `unchanged` is the time of the faster run of the job as it is.
pub data Winner { run: Run, unchanged: Elapsed }

pub type Verdict =
  | faster(Winner)
  | within_limits(Winner)  // The job as it is isn't, so this may be slower.
  | none_fitted
  | no_gain
  | unconfirmed  // A trial beat the first run, but hasn't beaten a second.

const least_saving = 500ms

// If so, the job can't be left as it is, and its time is no measure of a trial's.
pub fn is_over_limits(first: Findings, options: Options) -> Bool {
  first.shown_stages().any(stage => stage.processors.limit is :option)
    or (options.memory is some(bytes) and first.strain.most_held > bytes)
}

// `again` is the second run of the job as it is, once there has been one.
pub fn judge(first: Run, trials: [Run], again: Run?, was_over_limits: Bool) -> Verdict {
  // A winner was run, succeeded and fitted, and no other such trial was faster.
  claim if result is :faster(winner) | :within_limits(winner) {
    trials.has(winner.run) and may_win(winner.run) and every trial in trials {
      if may_win(trial) { winner.run.time <= trial.time }
    }
  }

  // There's a winner whenever the rules allow one.
  claim (result is :within_limits(_))
    == (was_over_limits and any trial in trials { may_win(trial) })
  claim (result is :faster(_))
    == (not was_over_limits and again is some(second) and second.code == 0 and any trial in trials {
      may_win(trial) and is_ahead(trial, first, first) and is_ahead(trial, second, first)
    })

  // It's compared with the faster unchanged run, and is only called faster if it beat both.
  claim if result is :within_limits(winner) { winner.unchanged == first.time }
  claim if result is :faster(winner) {
    again is some(second)
      and winner.unchanged == min(first.time, second.time)
      and is_ahead(winner.run, first, first)
      and is_ahead(winner.run, second, first)
  }

  fastest = trials.filter(trial => trial.code == 0 and trial.fitted()).min_by(trial => trial.time)
    else return if was_over_limits { :none_fitted } else { :no_gain }
  if was_over_limits {
    return :within_limits(Winner { run: fastest, unchanged: first.time })
  }

  margin = max(first.time.micros().ceil_div(10) * 1us, least_saving)
  if first.time - fastest.time < margin { return :no_gain }
  second = again else return :unconfirmed
  if second.code != 0 or second.time - fastest.time < margin { return :unconfirmed }
  :faster(Winner { run: fastest, unchanged: min(first.time, second.time) })
}

pub spec fn may_win(trial: Run) -> Bool {
  trial.code == 0
    and not trial.strain.was_over_budget
    and 10 * trial.strain.crowded.micros() <= trial.time.micros()
}

// Whether a trial saved half a second on an unchanged run, and a tenth of the first one's time.
spec fn is_ahead(trial: Run, unchanged: Run, first: Run) -> Bool {
  saved = unchanged.time.micros() - trial.time.micros()
  saved >= 500_000 and 10 * saved >= first.time.micros()
}

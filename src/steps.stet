// Keeps a pile of samples for each step of a job, so that opposite steps never share a stage. A job
// with no opposite steps has just one pile.
import ./forms { Form }
import ./samples { Sample }
import ./stages { Pile, Stage, count_in }
import ./suspects { Suspects }

// `forms` are those that its passages kept.
type Step { forms: List<Form> = [], pile: Pile = Pile.new() }
  claim every a in @forms {
    every b in @forms { not a.is_opposite(b) }
  }

pub type Steps {
  steps: List<Step> = [Step {}],
  latest: Size = 0,  // the position of the step that last kept a form
  // Passages that kept no form, by their form and the step before them. They're placed at the end,
  // since their own step may be still to come.
  brief: Map<(Form, Size), Pile> = Map(),
}

pub spec fn Steps.count_of(self, sample: Sample) -> Int {
  @steps.sum(step => step.pile.count_of(sample))
    + @brief.values().sum(pile => pile.count_of(sample))
}

pub fn Steps.new() -> Steps { Steps {} }

// Adds the samples of a passage that kept its form for long enough to be a step of its own.
pub fn Steps.add_kept(edit self, form: Form, pile: Pile) {
  claim every sample: Sample {
    @count_of(sample) == (old self).count_of(sample) + pile.count_of(sample)
  }

  @latest = @closest(form, @latest)
  if @steps[@latest].forms.any(own => own.is_opposite(form)) {
    @latest = @steps.size
    @steps.push(Step {})
  }

  @steps[@latest].forms.push_unique(form)
  @steps[@latest].pile.absorb(pile)
}

pub fn Steps.add_brief(edit self, form: Form, pile: Pile) {
  claim every sample: Sample {
    @count_of(sample) == (old self).count_of(sample) + pile.count_of(sample)
  }

  @brief.get_or_insert((form, @latest), Pile.new()).absorb(pile)
}

pub fn Steps.keep_only(edit self, suspects: Suspects) {
  claim every sample: Sample { @count_of(sample) == (old self).count_of(sample) }

  for edit step in @steps { step.pile.keep_only(suspects) }
  for _, edit pile in @brief { pile.keep_only(suspects) }
}

// A form that's near a step's is that step coming back. Otherwise it's taken for the tail of the
// step before it. Programs that no step has run all go to the first.
fn Steps.closest(self, form: Form, before: Size) -> Size {
  ranks = List.filled_by(@steps.size, i => {
    related = @steps[i].forms.filter(own => own.shares_a_program(form))
    (
      not related.is_empty(),
      not related.any(own => own.is_opposite(form)),
      related.any(own => own.is_near(form)),
      not related.is_empty() and i == before,
      -i,
    )
  })

  ranks.find_max_by(rank => rank) else panic("there's always a step")
}

// Returns the stages in the order that they began.
pub fn Steps.stages(self) -> List<Stage> {
  claim every sample: Sample { count_in(result, sample) == @count_of(sample) }

  var piles = @steps.map(step => step.pile)
  for (form, before), pile in @brief { piles[@closest(form, before)].absorb(pile) }

  var stages = List<Stage>()
  for i, pile in piles {
    invariant every sample: Sample {
      count_in(stages, sample) == piles[..i].sum(own => own.count_of(sample))
    }

    stages.append(pile.stages())
  }

  stages.sorted_by(stage => stage.totals.began)
}

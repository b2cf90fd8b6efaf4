// Random needs, policies and budgets to go with a sample.

import random
import recordsize { Need, NestingNeed, Policy, need, need_levels }
import ../costs { Whole }
import ../shapes { text }
import ./proposer { Question, shortfall }
import ./samples { Sample }

// Most of these can be met, and some name a path twice. A few name no limit, or ask for too much.
pub fn draw_needs(edit rng: random.Rng, sample: Sample) -> List<Need> {
  var needs = List<Need>()
  for place in sample.places() + sample.places() {
    if rng.below(if samples.takes_limit(place.shape) { 6 } else { 200 }) > 0 { continue }

    wanted = rng.below((samples.limit_of(place.shape) else 40) + 2)
    most = if rng.below(8) == 0 { none } else { shortfall(place.shape, wanted) }
    needs.push(need(place.path, most else wanted))
  }

  needs
}

// Each of a sample's alphabets has a letter of one byte. This takes that out of one of them.
pub fn with_wide_letters(sample: Sample) -> Sample {
  sample.rewritten((shape, _) => match shape {
    :text(rule, limit) if rule.alphabet is :only("a€") => text(limit, rule.unit, :only("€é"))
    else => shape
  })
}

// Some name a limit twice. A few name no limit, or ask for too much.
fn draw_nesting_needs(edit rng: random.Rng, sample: Sample) -> List<NestingNeed> {
  var needs = List<NestingNeed>()
  for limit in sample.nestings + sample.nestings {
    if rng.below(5) < 3 { continue }

    var types = copy limit.types
    rng.shuffle(edit types)
    if rng.below(30) == 0 { _ = types.pop() }
    minimum = if rng.below(2) == 0 { 1 } else { rng.below(limit.max_levels + 2) }
    needs.push(need_levels(types, minimum))
  }

  needs
}

// Gives a sample more levels to lose, and perhaps a limit on all of its types.
fn deepened(edit rng: random.Rng, take sample: Sample) -> Sample {
  for edit limit in sample.nestings { limit.max_levels += rng.below(4) }
  if rng.below(2) == 0 {
    sample.nestings.push(shapes.nesting(["A", "B", "C"], 7 + rng.below(3)))
  }

  sample
}

// A list of steps may be empty, and have repeats, a 0 or a step that's over the budget.
fn draw_policy(edit rng: random.Rng, sample: Sample) -> Policy {
  steps: List<Whole>? = match rng.below(3) {
    0 => none
    1 => recordsize.round_steps()
    else => List<Whole>.filled_by(rng.below(7), _ => rng.below(2 << rng.below(10)))
  }

  allowance = if rng.below(3) == 0 { 0 } else { rng.below(8 << rng.below(14)) }
  Policy { steps, allowance, nestings: draw_nesting_needs(edit rng, sample) }
}

pub fn draw_question(edit rng: random.Rng, drawn: Sample) -> Question {
  lettered = if rng.below(2) == 0 { drawn } else { with_wide_letters(drawn) }
  sample = deepened(edit rng, lettered)
  policy = draw_policy(edit rng, sample)

  // With no steps, the model tries every value up to the budget.
  budget = rng.below(32 << rng.below(if policy.steps is none { 5 } else { 10 }))
  model = if rng.below(2) == 0 { costs.json() } else { costs.message_pack() }
  Question { sample, model, budget, needs: draw_needs(edit rng, sample), policy }
}

// Gives a sample some nesting limits that share types, and lets most of them be lowered.
pub fn draw_overlapping(edit rng: random.Rng, take sample: Sample) -> Question {
  all: List<Text> = ["A", "B", "C"]
  sample.nestings = List.filled_by(1 + rng.below(3), _ => {
    shapes.nesting(all.filter(_ => rng.below(2) == 0), 3 + rng.below(2))
  })

  sample.nestings.insert(rng.below(sample.nestings.size + 1), shapes.nesting(all, 5))
  nestings = sample.nestings.filter_map(limit => {
    if rng.below(5) > 0 { need_levels(limit.types, 1 + rng.below(limit.max_levels)) } else { none }
  })

  policy = Policy { steps: recordsize.round_steps(), nestings }
  Question {
    sample,
    model: costs.json(),
    budget: rng.below(64 << rng.below(10)),
    needs: [],
    policy,
  }
}

// Puts a sample's record beside some more limits, so that there are several changes to choose from.
pub fn widened(edit rng: random.Rng, take sample: Sample) -> Sample {
  var fields = List.filled_by(2 + rng.below(3), at => {
    length: Size? = if rng.below(8) == 0 { none } else { 10 << rng.below(4) }
    shape = if rng.below(3) == 0 {
      shapes.list(shapes.text(length), 6)
    } else {
      shapes.text(length)
    }

    shapes.field("f{at}", shape)
  })

  fields.push(shapes.field("drawn", sample.definitions[0].shape))
  rng.shuffle(edit fields)
  sample.definitions[0].shape = shapes.record(fields)
  sample
}

// A record of texts and variants. One case can save most, and be no use while the others stay.
pub fn draw_events(edit rng: random.Rng) -> Question {
  fields = List.filled_by(2 + rng.below(3), at => {
    cases = List.filled_by(1 + rng.below(3), position => {
      shapes.case("c{position}", shapes.text(10 + rng.below(20), alphabet: :only("a")))
    })

    shapes.field("f{at}", shapes.variant(cases))
  })

  sample = Sample { definitions: [shapes.define("A", shapes.record(fields))], nestings: [] }
  :at_most(size) =
    recordsize.analyze(sample.schema(), costs.json()).size else panic("it has limits")
  policy = Policy { allowance: rng.below(3), max_changes: rng.below(4) }
  Question { sample, model: costs.json(), budget: size - rng.below(40), needs: [], policy }
}

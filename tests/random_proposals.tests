// Checks proposals for random questions, mostly against the slow model in proposer.tests.

import random
import recordsize { Policy, Schema }
import ../costs { Whole }
import ../shapes
import ./proposer { Question, expected_refusal, minimum, needed, shortfall }
import ./questions {
  draw_events, draw_needs, draw_overlapping, draw_question, widened, with_wide_letters,
}
import ./samples { Sample }

fn with_limit(schema: Schema, path: Str, max: Whole?) -> Schema {
  schema.with_limit(path, max) else panic("the path is listed")
}

fn check_against_model(question: Question) {
  Question { sample, model, budget, needs, policy } = question
  (schema, expected) = (sample.schema(), question.refusal())
  proposal = recordsize.propose(schema, model, budget, needs, policy) catch refusal {
    expect refusal == expected
    return
  }

  expect expected is none
  settings = question.answer()
  expect proposal.changes == question.changes(settings)
  expect proposal.nesting_changes == question.nesting_changes(settings)
  expect recordsize.analyze(proposal.schema, model).size == question.size(settings)
}

test "a proposal fits, keeps the needs and wastes nothing, or is rightly refused" (seed: u64) {
  set_time_limit(120s)
  var rng = random.new(seed)
  for drawn in samples.draw(seed, 10) {
    sample = if rng.below(2) == 0 { drawn } else { with_wide_letters(drawn) }
    (schema, budget) = (sample.schema(), rng.below(1 << rng.below(14)))
    model = if rng.below(2) == 0 { costs.json() } else { costs.message_pack() }
    needs = draw_needs(edit rng, sample)
    expected = expected_refusal(sample, model, budget, needs)
    proposal = recordsize.propose(schema, model, budget, needs) catch refusal {
      expect refusal == expected

      // The model's size is the bound at the minimums, and isn't known to be any record's.
      if expected is some(:over_budget(size)) {
        expect "{refusal}" == "with every limit at its minimum, the bound is still {size} bytes"
      }

      continue
    }

    expect expected is none
    expect recordsize.analyze(proposal.schema, model).fits(budget)
    if recordsize.analyze(schema, model).fits(budget) { expect proposal.changes == [] }

    for change in proposal.changes {
      expect schema.limits().has(recordsize.Limit { path: change.path, max: change.from })
      expect change.to < (change.from else Int.max_value())
      expect sample.places().all(place => {
        place.path != change.path
          or not samples.takes_limit(place.shape)
          or change.to >= minimum(needs, place.path, place.shape)
      })

      looser = with_limit(proposal.schema, change.path, change.to + 1)
      expect not recordsize.analyze(looser, model).fits(budget)

      undone = with_limit(proposal.schema, change.path, change.from)
      expect recordsize.analyze(proposal.schema, model).size.plus(change.saving)
        == recordsize.analyze(undone, model).size
    }

    // A designer who makes the changes by hand gets the same schema, with room for every need.
    by_hand = sample.rewritten((shape, path) => {
      change = proposal.changes.first_where(change => change.path == path) else return shape
      samples.with_limit(shape, change.to)
    })

    expect by_hand.schema().limits() == proposal.schema.limits()
    expect recordsize.analyze(by_hand.schema(), model) == recordsize.analyze(proposal.schema, model)
    for place in by_hand.places().filter(place => samples.takes_limit(place.shape)) {
      expect shortfall(place.shape, needed(needs, place.path) else 0) is none
    }
  }
}

test "a proposal has the limits and savings that the slow model gives" (seed: u64) {
  set_time_limit(120s)
  var rng = random.new(seed)
  for sample in samples.draw(seed, 10) { check_against_model(draw_question(edit rng, sample)) }
}

test "a proposal for types that hold each other is the slow model's" (seed: u64) {
  set_time_limit(120s)
  var rng = random.new(seed)
  for _ in 0..10 {
    check_against_model(draw_question(edit rng, samples.draw_nested(u64(rng.below(1 << 32)))))
  }
}

test "a proposal for nesting limits that overlap is the slow model's" (seed: u64) {
  set_time_limit(120s)
  var rng = random.new(seed)
  for sample in samples.draw(seed, 3) + [samples.draw_nested(seed)] {
    question = draw_overlapping(edit rng, sample)
    if question.sample.has_value(shapes.named("A"), []) { check_against_model(question) }
  }
}

test "a proposal with a number of changes is the slow model's" (seed: u64) {
  set_time_limit(120s)
  var rng = random.new(seed)
  for sample in samples.draw(seed, 3) + [samples.draw_nested(seed)] {
    var question = draw_question(edit rng, widened(edit rng, sample))
    question.budget += 100
    question.policy.max_changes = rng.below(5)
    check_against_model(question)
  }
}

test "a proposal with a number of changes among variants is the slow model's" (seed: u64) {
  set_time_limit(120s)
  var rng = random.new(seed)
  check_against_model(draw_events(edit rng))
}

// This one doesn't use the model's refusals.
test "lowering one nesting limit never takes away levels that are needed of another" (seed: u64) {
  var rng = random.new(seed)
  for _ in 0..5 {
    Question { sample, model, budget, needs, policy } =
      draw_overlapping(edit rng, samples.draw_nested(u64(rng.below(1 << 32))))
    proposal = recordsize.propose(sample.schema(), model, budget, needs, policy) catch _ {
      continue
    }

    var lowered = copy sample
    for change in proposal.nesting_changes {
      lowered.nestings.push(shapes.nesting(change.types, change.to))
    }

    for need in policy.nestings {
      fewest = shapes.nesting(need.types, need.minimum)
      alone = Sample { ..sample, nestings: sample.nestings + [fewest] }
      expect lowered.most_levels(fewest) >= alone.most_levels(fewest)
    }
  }
}

// This one doesn't use the model's choice.
test "a number of 1 is kept if any one of the usual changes would do" (seed: u64) {
  var rng = random.new(seed)
  for _ in 0..5 {
    question = draw_events(edit rng)
    (schema, model, budget) = (question.sample.schema(), question.model, question.budget)
    usual = recordsize.propose(schema, model, budget) catch :over_budget(_) { continue }
    if usual.changes.any(
      change => question.size(question.minimums_of([change])).is_within(budget)
    ) {
      expect recordsize.propose(schema, model, budget, [], Policy { max_changes: 1 }).changes.size
        == 1
    }
  }
}

// This one doesn't use the model.
test "a number keeps a refusal or a proposal that meets it, and changes no new path" (seed: u64) {
  set_time_limit(120s)
  var rng = random.new(seed)
  for drawn in samples.draw(seed, 3) + [samples.draw_nested(seed)] {
    Question { sample, model, budget, needs, policy } =
      draw_question(edit rng, widened(edit rng, drawn))
    schema = sample.schema()
    usual = recordsize.propose(schema, model, budget, needs, policy) catch expected {
      numbered = Policy { ..policy, max_changes: rng.below(4) }
      _ = recordsize.propose(schema, model, budget, needs, numbered) catch refusal {
        expect refusal == expected
        continue
      }

      panic("a number took a refusal away")
    }

    for max_changes in 0..=usual.changes.size + 1 {
      proposal = recordsize.propose(schema, model, budget, needs, Policy { ..policy, max_changes })
      if usual.changes.size <= max_changes { expect proposal == usual }
      expect proposal.changes.all(change => usual.changes.any(other => other.path == change.path))
    }
  }
}

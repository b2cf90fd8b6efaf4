// A slow model of the limits that a proposal chooses. It raises one limit by one value at a time,
// and builds a new schema from a sample's own shapes for each try.

import random
import recordsize { Bound, Change, Need, Policy }
import ../costs { CostModel, Whole }
import ./proposals { at_minimum, draw_needs, expected_refusal, with_wide_letters }
import ./samples { Sample }

data Question { sample: Sample, model: CostModel, budget: Int, needs: List<Need>, policy: Policy }

// A length or a count, as it was and as it is now.
data Setting { path: Text, was: Int?, now: Int? }

fn Question.size(self, settings: [Setting]) -> Bound {
  changed = @sample.rewritten((shape, path) => {
    setting = settings.first_where(setting => setting.path == path) else return shape
    samples.with_limit(shape, setting.now)
  })

  recordsize.analyze(changed.schema(), @model).size
}

fn Question.size_with(self, settings: [Setting], at: Size, value: Int?) -> Bound {
  var tried = copy settings
  tried[at].now = value
  @size(tried)
}

fn Question.fits_with(self, settings: [Setting], at: Size, value: Int?) -> Bool {
  @size_with(settings, at, value).is_within(@budget)
}

// Every limit at its minimum, in the order that settles a tie.
fn Question.minimums(self) -> List<Setting> {
  smallest = @sample.rewritten((shape, path) => {
    if path.ends_with("[key]") { shape } else { at_minimum(@needs, shape, path) }
  })

  (before, after) = (@sample.limited_places(), smallest.limited_places())
  List.filled_by(before.size, at => Setting {
    path: before[at].path,
    was: samples.limit_of(before[at].shape),
    now: samples.limit_of(after[at].shape),
  })
}

// The next value up, or none if the limit can't go any higher.
fn Question.next_value(self, setting: Setting) -> Int? {
  now = try setting.now
  steps = @policy.steps else [now + 1]
  within = steps.filter(step => now < step <= (setting.was else @budget)).min()
  if within is none and setting.was is some(was) and now < was { was } else { within }
}

fn Question.raised(self, take settings: List<Setting>) -> List<Setting> {
  var rising = List.filled_by(settings.size, at => Size(at))
  loop {
    moves = rising.filter_map(at => @next_value(settings[at]).map(value => (value, at)))
    (value, at) = moves.min() else break
    if @fits_with(settings, at, value) {
      settings[at].now = value
    } else {
      rising.retain(other => other != at)
    }
  }

  for at in 0..settings.size {
    if settings[at].was is none and @fits_with(settings, at, none) { settings[at].now = none }
  }

  settings
}

fn Question.saving(self, settings: [Setting], at: Size) -> Bound {
  :at_most(size) = @size(settings) else panic("it fits")
  match @size_with(settings, at, settings[at].was) {
    :at_most(undone) => :at_most(undone - size)
    :overflow => :overflow
    :unbounded => :unbounded
  }
}

// The minimums, but with each limit that's spared at its old value.
fn Question.spared_minimums(self) -> List<Setting> {
  var minimums = @minimums(), left = @policy.allowance
  first = @raised(minimums)
  cuts = List
    .filled_by(first.size, at => Size(at))
    .filter(at => first[at].was is not none and first[at].now != first[at].was)

  for at in cuts.sorted_by(at => (@saving(first, at).rank(), first[at].path[..])) {
    if @saving(first, at) is :at_most(saving)
        and saving <= left
        and @fits_with(minimums, at, first[at].was) {
      minimums[at].now = first[at].was
      left -= saving
    }
  }

  minimums
}

fn Question.changes(self, settings: [Setting]) -> List<Change> {
  var changes = List<Change>()
  for at, setting in settings {
    if setting.now is some(to) and setting.was != to {
      saving = @saving(settings, at)
      changes.push(Change { path: setting.path, from: setting.was, to, saving })
    }
  }

  changes.sorted_by(change => change.path[..])
}

// A list of steps may be empty, and have repeats, a 0 or a step that's over the budget.
fn draw_policy(edit rng: random.Rng) -> Policy {
  steps: List<Whole>? = match rng.below(3) {
    0 => none
    1 => recordsize.round_steps()
    else => List<Whole>.filled_by(rng.below(7), _ => rng.below(2 << rng.below(10)))
  }

  Policy { steps, allowance: if rng.below(3) == 0 { 0 } else { rng.below(8 << rng.below(14)) } }
}

fn draw_question(edit rng: random.Rng, drawn: Sample) -> Question {
  sample = if rng.below(2) == 0 { drawn } else { with_wide_letters(drawn) }
  policy = draw_policy(edit rng)

  // With no steps, the model tries every value up to the budget.
  budget = rng.below(32 << rng.below(if policy.steps is none { 5 } else { 10 }))
  model = if rng.below(2) == 0 { costs.json() } else { costs.message_pack() }
  Question { sample, model, budget, needs: draw_needs(edit rng, sample), policy }
}

fn Question.check(self) {
  expected = expected_refusal(@sample, @model, @budget, @needs)
  schema = @sample.schema()
  proposal = recordsize.propose(schema, @model, @budget, @needs, @policy) catch refusal {
    expect refusal == expected
    return
  }

  expect expected is none
  settings = @raised(@spared_minimums())
  expect proposal.changes == @changes(settings)
  expect recordsize.analyze(proposal.schema, @model).size == @size(settings)
}

test "a proposal has the limits and savings that the slow model gives" (seed: u64) {
  set_time_limit(120s)
  var rng = random.new(seed)
  for sample in samples.draw(seed, 10) { draw_question(edit rng, sample).check() }
}

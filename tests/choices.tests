// A slow model of the limits that a proposal chooses. It raises one limit by one value at a time,
// and builds a new schema from a sample's own shapes for each try.

import random
import recordsize { Bound, Change, Need, NestingChange, NestingNeed, Policy, Refusal, need_levels }
import ../costs { CostModel, Whole }
import ../shapes
import ./proposals { at_minimum, draw_needs, expected_refusal, with_wide_letters }
import ./samples { Sample }

data Question { sample: Sample, model: CostModel, budget: Int, needs: List<Need>, policy: Policy }

// A length or a count by its path, or a nesting limit by its position.
type Target = path(Text) | nesting(Size)

data Setting { target: Target, was: Int?, now: Int? }

fn with_settings(sample: Sample, settings: [Setting]) -> Sample {
  var changed = sample.rewritten((shape, path) => {
    setting = settings.first_where(setting => setting.target == :path(path)) else return shape
    samples.with_limit(shape, setting.now)
  })

  for setting in settings {
    if setting.target is :nesting(at) and setting.now is some(now) {
      changed.nestings[at].max_levels = now
    }
  }

  changed
}

fn Question.size(self, settings: [Setting]) -> Bound {
  recordsize.analyze(with_settings(@sample, settings).schema(), @model).size
}

fn Question.size_with(self, settings: [Setting], at: Size, value: Int?) -> Bound {
  var tried = copy settings
  tried[at].now = value
  @size(tried)
}

fn Question.fits_with(self, settings: [Setting], at: Size, value: Int?) -> Bool {
  @size_with(settings, at, value).is_within(@budget)
}

// The tightest nesting limit that has these types.
fn Question.named_by(self, types: [Text]) -> Size? {
  List
    .filled_by(@sample.nestings.size, at => Size(at))
    .filter(at => Set.of(@sample.nestings[at].types) == Set.of(types))
    .min_by(at => @sample.nestings[at].max_levels)
}

fn Question.fewest_levels(self) -> List<Setting> {
  List.filled_by(@sample.nestings.size, at => {
    was = @sample.nestings[at].max_levels
    needs = @policy.nestings.filter(need => @named_by(need.types) == at)
    Setting { target: :nesting(at), was, now: needs.map(need => need.minimum).max() else was }
  })
}

// A record can use a path if it could grow without end there, were the limit taken away.
fn can_use(sample: Sample, path: Str) -> Bool {
  unlimited = sample.rewritten((shape, at) => {
    if at != path { return shape }
    if shape is :map(_, item, _) { shapes.list(item) } else { samples.with_limit(shape, none) }
  })

  causes = recordsize.analyze(unlimited.schema(), costs.json()).causes
  causes.any(cause => cause.path == path and cause.reason is not :recursion(_))
}

fn Question.refusal(self) -> Refusal? {
  plain = expected_refusal(@sample, @model, @budget, @needs)
  if plain is some(:unknown_path(_) | :need_above_limit(_, _)) { return plain }

  for need in @policy.nestings {
    limit = @sample.nestings[@named_by(need.types) else return :unknown_nesting(need.types)]
    if need.minimum > limit.max_levels { return :levels_above_limit(need.types, limit.max_levels) }
  }

  fewest = @fewest_levels()
  for at, limit in @sample.nestings {
    if not with_settings(@sample, fewest[..at + 1]).has_value(shapes.named("A"), []) {
      return :no_record_left(limit.types)
    }
  }

  shallowest = with_settings(@sample, fewest)
  for need in @needs {
    if need.minimum > 0 and can_use(@sample, need.path) and not can_use(shallowest, need.path) {
      return :path_out_of_reach(need.path)
    }
  }

  for at, limit in @sample.nestings {
    if not @policy.nestings.any(need => @named_by(need.types) == at) { continue }

    alone = with_settings(@sample, [fewest[at]])
    if shallowest.most_levels(limit) < alone.most_levels(limit) {
      return :levels_out_of_reach(limit.types)
    }
  }

  expected_refusal(shallowest, @model, @budget, @needs)
}

// Every limit at its minimum, in the order that settles a tie.
fn Question.minimums(self) -> List<Setting> {
  smallest = @sample.rewritten((shape, path) => {
    if path.ends_with("[key]") { shape } else { at_minimum(@needs, shape, path) }
  })

  (before, after) = (@sample.limited_places(), smallest.limited_places())
  lengths = List.filled_by(before.size, at => Setting {
    target: :path(before[at].path),
    was: samples.limit_of(before[at].shape),
    now: samples.limit_of(after[at].shape),
  })

  lengths + @fewest_levels()
}

// The next value up, or none if the limit can't go any higher.
fn Question.next_value(self, setting: Setting) -> Int? {
  now = try setting.now
  steps = (if setting.target is :path(_) { @policy.steps } else { none }) else [now + 1]
  within = steps.filter(step => now < step <= (setting.was else @budget)).min()
  if within is none and setting.was is some(was) and now < was { was } else { within }
}

fn Question.raised(self, take settings: List<Setting>) -> List<Setting> {
  var rising = List.filled_by(settings.size, at => Size(at))
  loop {
    moves = rising.filter_map(at => @next_value(settings[at]).map(value => (value, at)))
    (value, at) = moves.min() else break
    if @fits_with(settings, at, value) {
      settings[at].now = value
    } else {
      rising.retain(other => other != at)
    }
  }

  for at in 0..settings.size {
    if settings[at].was is none and @fits_with(settings, at, none) { settings[at].now = none }
  }

  settings
}

fn Question.saving(self, settings: [Setting], at: Size) -> Bound {
  :at_most(size) = @size(settings) else panic("it fits")
  match @size_with(settings, at, settings[at].was) {
    :at_most(undone) => :at_most(undone - size)
    :overflow => :overflow
    :unbounded => :unbounded
  }
}

// The minimums, but with each limit that's spared at its old value.
fn Question.spared_minimums(self) -> List<Setting> {
  var minimums = @minimums(), left = @policy.allowance
  first = @raised(minimums)
  var cuts = List<((Int, Int), Text, Size)>()
  for at, setting in first {
    if setting.target is :path(path) and setting.was is not none and setting.now != setting.was {
      cuts.push((@saving(first, at).rank(), path, at))
    }
  }

  for (_, _, at) in cuts.sorted() {
    if @saving(first, at) is :at_most(saving)
        and saving <= left
        and @fits_with(minimums, at, first[at].was) {
      minimums[at].now = first[at].was
      left -= saving
    }
  }

  minimums
}

// The minimums, but with each length or count that isn't one of these at its old value.
fn Question.minimums_of(self, chosen: [Change]) -> List<Setting> {
  @minimums().map(setting => match setting.target {
    :path(path) if not chosen.any(change => change.path == path) => {
      Setting { ..setting, now: setting.was }
    }
    else => setting
  })
}

fn ranks_before(a: Change, b: Change) -> Bool {
  match (a.saving, b.saving) {
    _ if a.saving == b.saving => a.path < b.path
    (:unbounded, _) | (:overflow, :at_most(_)) => true
    (:at_most(first), :at_most(second)) => first > second
    else => false
  }
}

fn Question.answer(self) -> List<Setting> {
  usual = @raised(@spared_minimums())
  changes = @changes(usual)
  var count = @policy.max_changes else return usual
  if changes.size <= count { return usual }

  ranked = changes.sorted_by(change => changes.count(other => ranks_before(other, change)))
  if count >= 1 {
    for last in ranked[count - 1..] {
      minimums = @minimums_of(ranked[..count - 1] + [last])
      if @size(minimums).is_within(@budget) { return @raised(minimums) }
    }
  }

  loop {
    minimums = @minimums_of(ranked[..count])
    if @size(minimums).is_within(@budget) { return @raised(minimums) }

    expect count < changes.size
    count += 1
  }
}

fn Question.changes(self, settings: [Setting]) -> List<Change> {
  var changes = List<Change>()
  for at, setting in settings {
    if setting.target is :path(path) and setting.now is some(to) and setting.was != to {
      saving = @saving(settings, at)
      changes.push(Change { path, from: setting.was, to, saving })
    }
  }

  changes.sorted_by(change => change.path[..])
}

fn Question.nesting_changes(self, settings: [Setting]) -> List<NestingChange> {
  var changes = List<NestingChange>()
  for at, setting in settings {
    if setting is Setting { target: :nesting(position), was: some(from), now: some(to) }
        and from != to {
      types = @sample.nestings[position].types
      changes.push(NestingChange { types, from, to, saving: @saving(settings, at) })
    }
  }

  changes
}

// Some name a limit twice. A few name no limit, or ask for too much.
fn draw_nesting_needs(edit rng: random.Rng, sample: Sample) -> List<NestingNeed> {
  var needs = List<NestingNeed>()
  for limit in sample.nestings + sample.nestings {
    if rng.below(5) < 3 { continue }

    var types = copy limit.types
    rng.shuffle(edit types)
    if rng.below(30) == 0 { _ = types.pop() }
    minimum = if rng.below(2) == 0 { 1 } else { rng.below(limit.max_levels + 2) }
    needs.push(need_levels(types, minimum))
  }

  needs
}

// Gives a sample more levels to lose, and perhaps a limit on all of its types.
fn deepened(edit rng: random.Rng, take sample: Sample) -> Sample {
  for edit limit in sample.nestings { limit.max_levels += rng.below(4) }
  if rng.below(2) == 0 {
    sample.nestings.push(shapes.nesting(["A", "B", "C"], 7 + rng.below(3)))
  }

  sample
}

// A list of steps may be empty, and have repeats, a 0 or a step that's over the budget.
fn draw_policy(edit rng: random.Rng, sample: Sample) -> Policy {
  steps: List<Whole>? = match rng.below(3) {
    0 => none
    1 => recordsize.round_steps()
    else => List<Whole>.filled_by(rng.below(7), _ => rng.below(2 << rng.below(10)))
  }

  allowance = if rng.below(3) == 0 { 0 } else { rng.below(8 << rng.below(14)) }
  Policy { steps, allowance, nestings: draw_nesting_needs(edit rng, sample) }
}

fn draw_question(edit rng: random.Rng, drawn: Sample) -> Question {
  lettered = if rng.below(2) == 0 { drawn } else { with_wide_letters(drawn) }
  sample = deepened(edit rng, lettered)
  policy = draw_policy(edit rng, sample)

  // With no steps, the model tries every value up to the budget.
  budget = rng.below(32 << rng.below(if policy.steps is none { 5 } else { 10 }))
  model = if rng.below(2) == 0 { costs.json() } else { costs.message_pack() }
  Question { sample, model, budget, needs: draw_needs(edit rng, sample), policy }
}

fn Question.check(self) {
  expected = @refusal()
  schema = @sample.schema()
  proposal = recordsize.propose(schema, @model, @budget, @needs, @policy) catch refusal {
    expect refusal == expected
    return
  }

  expect expected is none
  settings = @answer()
  expect proposal.changes == @changes(settings)
  expect proposal.nesting_changes == @nesting_changes(settings)
  expect recordsize.analyze(proposal.schema, @model).size == @size(settings)
}

test "a proposal has the limits and savings that the slow model gives" (seed: u64) {
  set_time_limit(120s)
  var rng = random.new(seed)
  for sample in samples.draw(seed, 10) { draw_question(edit rng, sample).check() }
}

test "so does one for types that hold each other" (seed: u64) {
  set_time_limit(120s)
  var rng = random.new(seed)
  for _ in 0..10 {
    draw_question(edit rng, samples.draw_nested(u64(rng.below(1 << 32)))).check()
  }
}

// Gives a sample some nesting limits that share types, and lets most of them be lowered.
fn draw_overlapping(edit rng: random.Rng, take sample: Sample) -> Question {
  all: List<Text> = ["A", "B", "C"]
  sample.nestings = List.filled_by(1 + rng.below(3), _ => {
    shapes.nesting(all.filter(_ => rng.below(2) == 0), 3 + rng.below(2))
  })

  sample.nestings.insert(rng.below(sample.nestings.size + 1), shapes.nesting(all, 5))
  nestings = sample.nestings.filter_map(limit => {
    if rng.below(5) > 0 { need_levels(limit.types, 1 + rng.below(limit.max_levels)) } else { none }
  })

  policy = Policy { steps: recordsize.round_steps(), nestings }
  Question {
    sample,
    model: costs.json(),
    budget: rng.below(64 << rng.below(10)),
    needs: [],
    policy,
  }
}

test "so does one for nesting limits that overlap" (seed: u64) {
  set_time_limit(120s)
  var rng = random.new(seed)
  for sample in samples.draw(seed, 3) + [samples.draw_nested(seed)] {
    question = draw_overlapping(edit rng, sample)
    if question.sample.has_value(shapes.named("A"), []) { question.check() }
  }
}

// This one doesn't use the model's refusals.
test "lowering one nesting limit never takes away levels that are needed of another" (seed: u64) {
  var rng = random.new(seed)
  for _ in 0..5 {
    Question { sample, model, budget, needs, policy } =
      draw_overlapping(edit rng, samples.draw_nested(u64(rng.below(1 << 32))))
    proposal = recordsize.propose(sample.schema(), model, budget, needs, policy) catch _ {
      continue
    }

    var lowered = copy sample
    for change in proposal.nesting_changes {
      lowered.nestings.push(shapes.nesting(change.types, change.to))
    }

    for need in policy.nestings {
      needed = shapes.nesting(need.types, need.minimum)
      alone = Sample { ..sample, nestings: sample.nestings + [needed] }
      expect lowered.most_levels(needed) >= alone.most_levels(needed)
    }
  }
}

// Puts a sample's record beside some more limits, so that there are several changes to choose from.
fn widened(edit rng: random.Rng, take sample: Sample) -> Sample {
  var fields = List.filled_by(2 + rng.below(3), at => {
    length: Size? = if rng.below(8) == 0 { none } else { 10 << rng.below(4) }
    shape = if rng.below(3) == 0 {
      shapes.list(shapes.text(length), 6)
    } else {
      shapes.text(length)
    }

    shapes.field("f{at}", shape)
  })

  fields.push(shapes.field("drawn", sample.definitions[0].shape))
  rng.shuffle(edit fields)
  sample.definitions[0].shape = shapes.record(fields)
  sample
}

test "so does one with a number of changes" (seed: u64) {
  set_time_limit(120s)
  var rng = random.new(seed)
  for sample in samples.draw(seed, 3) + [samples.draw_nested(seed)] {
    var question = draw_question(edit rng, widened(edit rng, sample))
    question.budget += 100
    question.policy.max_changes = rng.below(5)
    question.check()
  }
}

// A record of texts and variants. One case can save most, and be no use while the others stay.
fn draw_events(edit rng: random.Rng) -> Question {
  fields = List.filled_by(2 + rng.below(3), at => {
    cases = List.filled_by(1 + rng.below(3), position => {
      shapes.case("c{position}", shapes.text(10 + rng.below(20), alphabet: :only("a")))
    })

    shapes.field("f{at}", shapes.variant(cases))
  })

  sample = Sample { definitions: [shapes.define("A", shapes.record(fields))], nestings: [] }
  :at_most(size) =
    recordsize.analyze(sample.schema(), costs.json()).size else panic("it has limits")
  policy = Policy { allowance: rng.below(3), max_changes: rng.below(4) }
  Question { sample, model: costs.json(), budget: size - rng.below(40), needs: [], policy }
}

test "so does one with a number of changes, among variants" (seed: u64) {
  set_time_limit(120s)
  var rng = random.new(seed)
  draw_events(edit rng).check()
}

// This one doesn't use the model's choice.
test "a number of 1 is kept if any one of the usual changes would do" (seed: u64) {
  var rng = random.new(seed)
  for _ in 0..5 {
    question = draw_events(edit rng)
    (schema, model, budget) = (question.sample.schema(), question.model, question.budget)
    usual = recordsize.propose(schema, model, budget) catch :over_budget(_) { continue }
    if usual.changes.any(
      change => question.size(question.minimums_of([change])).is_within(budget)
    ) {
      expect recordsize.propose(schema, model, budget, [], Policy { max_changes: 1 }).changes.size
        == 1
    }
  }
}

// This one doesn't use the model.
test "a number keeps a refusal or a proposal that meets it, and changes no new path" (seed: u64) {
  set_time_limit(120s)
  var rng = random.new(seed)
  for drawn in samples.draw(seed, 3) + [samples.draw_nested(seed)] {
    Question { sample, model, budget, needs, policy } =
      draw_question(edit rng, widened(edit rng, drawn))
    schema = sample.schema()
    usual = recordsize.propose(schema, model, budget, needs, policy) catch expected {
      numbered = Policy { ..policy, max_changes: rng.below(4) }
      _ = recordsize.propose(schema, model, budget, needs, numbered) catch refusal {
        expect refusal == expected
        continue
      }

      panic("a number took a refusal away")
    }

    for max_changes in 0..=usual.changes.size + 1 {
      proposal = recordsize.propose(schema, model, budget, needs, Policy { ..policy, max_changes })
      if usual.changes.size <= max_changes { expect proposal == usual }
      expect proposal.changes.all(change => usual.changes.any(other => other.path == change.path))
    }
  }
}

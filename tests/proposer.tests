// A slow model of a proposal. It raises one limit by one value at a time, and builds a new schema
// from a sample's own shapes for each try.

import recordsize { Bound, Change, Need, NestingChange, Policy, Refusal }
import ../costs { CostModel }
import ../shapes { Shape }
import ./keys
import ./samples { Sample }

// Needs and minimums

pub fn needed(needs: [Need], path: Str) -> Int? {
  needs.filter(stated => stated.path == path).map(stated => stated.minimum).max()
}

pub fn minimum(needs: [Need], path: Str, shape: Shape) -> Int {
  // A text has to be this long before it can be anything but "".
  var least = 1
  while shape is :text(rule, _) and not has_keys(:text(rule, least), 2) { least += 1 }
  needed(needs, path) else min(least, samples.limit_of(shape) else least)
}

// A sample with every length and count at its minimum.
fn at_minimums(sample: Sample, needs: [Need]) -> Sample {
  sample.rewritten((shape, path) => {
    smallest = samples.with_limit(shape, minimum(needs, path, shape))

    // A key is rewritten before its map, which then lengthens it until enough of them can differ.
    :map(:text(rule, some(shortest)), item, count) = smallest else return smallest
    var length = shortest
    while not has_keys(:text(rule, length), needed(needs, path) else 0) { length += 1 }
    Shape.map(:text(rule, length), item, count)
  })
}

fn has_keys(key: Shape, count: Int) -> Bool { keys.first_keys(key, count).size == count }

// The most that a place can hold, if that's less than `wanted`.
pub fn shortfall(shape: Shape, wanted: Int) -> Int? {
  var most = min(samples.limit_of(shape) else wanted, wanted)
  if shape is :map(key, _, _) { most = keys.first_keys(key, most).size }
  if most < wanted { most } else { none }
}

// The refusal that's expected with no policy.
pub fn expected_refusal(sample: Sample, model: CostModel, budget: Int, needs: [Need]) -> Refusal? {
  places = sample.places().filter(place => samples.takes_limit(place.shape))
  for stated in needs {
    place =
      places.first_where(place => place.path == stated.path) else return :unknown_path(stated.path)
    if shortfall(place.shape, stated.minimum) is some(most) {
      return :need_above_limit(stated.path, most)
    }
  }

  report = recordsize.analyze(at_minimums(sample, needs).schema(), model)
  if report.causes.first() is some(cause) {
    expect cause.reason is :recursion(_)
    return :unlimited_recursion(cause)
  }

  if report.fits(budget) { none } else { :over_budget(report.size) }
}

// Policies, and the limits that are chosen

pub data Question {
  sample: Sample,
  model: CostModel,
  budget: Int,
  needs: List<Need>,
  policy: Policy,
}

// A length or a count by its path, or a nesting limit by its position.
pub type Target = path(Text) | nesting(Size)

pub data Setting { target: Target, was: Int?, now: Int? }

fn with_settings(sample: Sample, settings: [Setting]) -> Sample {
  var changed = sample.rewritten((shape, path) => {
    setting = settings.first_where(setting => setting.target == :path(path)) else return shape
    samples.with_limit(shape, setting.now)
  })

  for setting in settings {
    if setting.target is :nesting(at) and setting.now is some(now) {
      changed.nestings[at].max_levels = now
    }
  }

  changed
}

pub fn Question.size(self, settings: [Setting]) -> Bound {
  recordsize.analyze(with_settings(@sample, settings).schema(), @model).size
}

fn Question.size_with(self, settings: [Setting], at: Size, value: Int?) -> Bound {
  var tried = copy settings
  tried[at].now = value
  @size(tried)
}

fn Question.fits_with(self, settings: [Setting], at: Size, value: Int?) -> Bool {
  @size_with(settings, at, value).is_within(@budget)
}

// The tightest nesting limit that has these types.
fn Question.named_by(self, types: [Text]) -> Size? {
  List
    .filled_by(@sample.nestings.size, at => Size(at))
    .filter(at => Set.of(@sample.nestings[at].types) == Set.of(types))
    .min_by(at => @sample.nestings[at].max_levels)
}

fn Question.fewest_levels(self) -> List<Setting> {
  List.filled_by(@sample.nestings.size, at => {
    was = @sample.nestings[at].max_levels
    needs = @policy.nestings.filter(need => @named_by(need.types) == at)
    Setting { target: :nesting(at), was, now: needs.map(need => need.minimum).max() else was }
  })
}

// A record can use a path if it could grow without end there, were the limit taken away.
fn can_use(sample: Sample, path: Str) -> Bool {
  unlimited = sample.rewritten((shape, at) => {
    if at != path { return shape }
    if shape is :map(_, item, _) { shapes.list(item) } else { samples.with_limit(shape, none) }
  })

  causes = recordsize.analyze(unlimited.schema(), costs.json()).causes
  causes.any(cause => cause.path == path and cause.reason is not :recursion(_))
}

pub fn Question.refusal(self) -> Refusal? {
  plain = expected_refusal(@sample, @model, @budget, @needs)
  if plain is some(:unknown_path(_) | :need_above_limit(_, _)) { return plain }

  for need in @policy.nestings {
    limit = @sample.nestings[@named_by(need.types) else return :unknown_nesting(need.types)]
    if need.minimum > limit.max_levels { return :levels_above_limit(need.types, limit.max_levels) }
  }

  fewest = @fewest_levels()
  for at, limit in @sample.nestings {
    if not with_settings(@sample, fewest[..at + 1]).has_value(shapes.named("A"), []) {
      return :no_record_left(limit.types)
    }
  }

  shallowest = with_settings(@sample, fewest)
  for need in @needs {
    if need.minimum > 0 and can_use(@sample, need.path) and not can_use(shallowest, need.path) {
      return :path_out_of_reach(need.path)
    }
  }

  for at, limit in @sample.nestings {
    if not @policy.nestings.any(need => @named_by(need.types) == at) { continue }

    alone = with_settings(@sample, [fewest[at]])
    if shallowest.most_levels(limit) < alone.most_levels(limit) {
      return :levels_out_of_reach(limit.types)
    }
  }

  expected_refusal(shallowest, @model, @budget, @needs)
}

// Every limit at its minimum, in the order that settles a tie.
fn Question.minimums(self) -> List<Setting> {
  (before, after) = (@sample.limited_places(), at_minimums(@sample, @needs).limited_places())
  lengths = List.filled_by(before.size, at => Setting {
    target: :path(before[at].path),
    was: samples.limit_of(before[at].shape),
    now: samples.limit_of(after[at].shape),
  })

  lengths + @fewest_levels()
}

// The next value up, or none if the limit can't go any higher.
fn Question.next_value(self, setting: Setting) -> Int? {
  now = try setting.now
  steps = (if setting.target is :path(_) { @policy.steps } else { none }) else [now + 1]
  within = steps.filter(step => now < step <= (setting.was else @budget)).min()
  if within is none and setting.was is some(was) and now < was { was } else { within }
}

fn Question.raised(self, take settings: List<Setting>) -> List<Setting> {
  var rising = List.filled_by(settings.size, at => Size(at))
  loop {
    moves = rising.filter_map(at => @next_value(settings[at]).map(value => (value, at)))
    (value, at) = moves.min() else break
    if @fits_with(settings, at, value) {
      settings[at].now = value
    } else {
      rising.retain(other => other != at)
    }
  }

  for at in 0..settings.size {
    if settings[at].was is none and @fits_with(settings, at, none) { settings[at].now = none }
  }

  settings
}

fn Question.saving(self, settings: [Setting], at: Size) -> Bound {
  :at_most(size) = @size(settings) else panic("it fits")
  match @size_with(settings, at, settings[at].was) {
    :at_most(undone) => :at_most(undone - size)
    :overflow => :overflow
    :unbounded => :unbounded
  }
}

// The minimums, but with each limit that's spared at its old value.
fn Question.spared_minimums(self) -> List<Setting> {
  var minimums = @minimums(), left = @policy.allowance
  first = @raised(minimums)
  var cuts = List<((Int, Int), Text, Size)>()
  for at, setting in first {
    if setting.target is :path(path) and setting.was is not none and setting.now != setting.was {
      cuts.push((@saving(first, at).rank(), path, at))
    }
  }

  for (_, _, at) in cuts.sorted() {
    if @saving(first, at) is :at_most(saving)
        and saving <= left
        and @fits_with(minimums, at, first[at].was) {
      minimums[at].now = first[at].was
      left -= saving
    }
  }

  minimums
}

// The minimums, but with each length or count that isn't one of these at its old value.
pub fn Question.minimums_of(self, chosen: [Change]) -> List<Setting> {
  @minimums().map(setting => match setting.target {
    :path(path) if not chosen.any(change => change.path == path) => {
      Setting { ..setting, now: setting.was }
    }
    else => setting
  })
}

fn ranks_before(a: Change, b: Change) -> Bool {
  match (a.saving, b.saving) {
    _ if a.saving == b.saving => a.path < b.path
    (:unbounded, _) | (:overflow, :at_most(_)) => true
    (:at_most(first), :at_most(second)) => first > second
    else => false
  }
}

pub fn Question.answer(self) -> List<Setting> {
  usual = @raised(@spared_minimums())
  changes = @changes(usual)
  var count = @policy.max_changes else return usual
  if changes.size <= count { return usual }

  ranked = changes.sorted_by(change => changes.count(other => ranks_before(other, change)))
  if count >= 1 {
    for last in ranked[count - 1..] {
      minimums = @minimums_of(ranked[..count - 1] + [last])
      if @size(minimums).is_within(@budget) { return @raised(minimums) }
    }
  }

  loop {
    minimums = @minimums_of(ranked[..count])
    if @size(minimums).is_within(@budget) { return @raised(minimums) }

    expect count < changes.size
    count += 1
  }
}

pub fn Question.changes(self, settings: [Setting]) -> List<Change> {
  var changes = List<Change>()
  for at, setting in settings {
    if setting.target is :path(path) and setting.now is some(to) and setting.was != to {
      saving = @saving(settings, at)
      changes.push(Change { path, from: setting.was, to, saving })
    }
  }

  changes.sorted_by(change => change.path[..])
}

pub fn Question.nesting_changes(self, settings: [Setting]) -> List<NestingChange> {
  var changes = List<NestingChange>()
  for at, setting in settings {
    if setting is Setting { target: :nesting(position), was: some(from), now: some(to) }
        and from != to {
      types = @sample.nestings[position].types
      changes.push(NestingChange { types, from, to, saving: @saving(settings, at) })
    }
  }

  changes
}

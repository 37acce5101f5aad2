// Why `starting_in` is right. Its attempt for so many missing and doubled rings is always a real
// way to get to the current year, with the score that it says, and no other way there scores more.
// So when an attempt reaches the end of the overlap, it stands for every placement that ends there.
part of search

// One call of `starting_in`.
spec data Walk { pair: Pair, first_year: Int, max_edits: Int }

// The start of a year, reached with so many edits of each kind.
spec data Stage { year: Int, missing: Int, doubled: Int }

spec fn Stage.next(self) -> Stage { Stage { ..self, year: @year + 1 } }

spec fn Walk.start(self) -> Int { @pair.first_shared(@first_year) }

spec fn Walk.ring(self, stage: Stage) -> Int {
  stage.year - @first_year - stage.missing + stage.doubled
}

spec fn Walk.leads_to(self, edits: [Edit], stage: Stage) -> Bool {
  lie_between(edits, @start(), stage.year)
    and count_kind(edits, :missing) == stage.missing
    and count_kind(edits, :doubled) == stage.doubled
}

spec fn Walk.fit(self, edits: [Edit], stop: Int) -> Int {
  @pair.fit_before(@first_year, edits, stop)
}

// What the stage's year earns if it has no edit.
spec fn Walk.points(self, stage: Stage) -> Int {
  score.stated_points(
    @pair.sample.get(@ring(stage)) else 0,
    @pair.master.get(stage.year - @pair.master_start) else 0,
  )
}

// An attempt that has run past the sample's last ring is never finished, so it may hold anything.
spec fn Walk.is_real(self, held: Attempt?, stage: Stage) -> Bool {
  opaque
  if @ring(stage) > @pair.sample.size { return true }
  some(attempt) = held else return true
  @leads_to(attempt.edits, stage) and attempt.score == @fit(attempt.edits, stage.year)
}

// Whether no way to reach the stage scores more than the attempt that's held for it.
spec fn Walk.is_unbeaten(self, held: Attempt?, stage: Stage) -> Bool {
  opaque
  if @ring(stage) > @pair.sample.size { return true }
  every edits: List<Edit> {
    if @leads_to(edits, stage) {
      held is some(attempt) and attempt.score >= @fit(edits, stage.year)
    }
  }
}

// The attempts from `missing` and `doubled` up have been through the year, and the rest haven't.
spec fn Walk.is_at(
  self,
  attempts: [List<Attempt?>],
  year: Int,
  missing: Int,
  doubled: Int,
) -> Bool {
  attempts.size == @max_edits + 1
    and (every row in attempts { row.size == @max_edits + 1 })
    and every m in 0..@max_edits + 1 {
      every d in 0..@max_edits - m + 1 {
        is_done = m > missing or (m == missing and d >= doubled)
        stage = Stage { year: if is_done { year + 1 } else { year }, missing: m, doubled: d }
        @is_real(attempts[m][d], stage) and @is_unbeaten(attempts[m][d], stage)
      }
    }
}

spec fn Walk.are_accurate(self, found: [Candidate]) -> Bool {
  every candidate in found {
    candidate.is_accurate(@pair)
      and candidate.placement.first_year == @first_year
      and candidate.placement.edits.size <= @max_edits
  }
}

spec fn Walk.tries(self, placement: Placement) -> Bool {
  @pair.allows(placement)
    and placement.first_year == @first_year
    and placement.edits.size <= @max_edits
}

spec fn Walk.last_stage(self, placement: Placement) -> Stage {
  Stage {
    year: @pair.last_shared(placement),
    missing: count_kind(placement.edits, :missing),
    doubled: count_kind(placement.edits, :doubled),
  }
}

spec fn Walk.has_match(self, found: [Candidate], placement: Placement) -> Bool {
  any candidate in found {
    candidate.stands_for(placement, @pair)
      and candidate.placement.edits.size == placement.edits.size
  }
}

// Whether a candidate stands for each placement that ends at a stage which has been passed.
spec fn Walk.covers(self, found: [Candidate], year: Int, missing: Int, doubled: Int) -> Bool {
  every placement: Placement {
    last = @last_stage(placement)
    is_done = last.missing > missing or (last.missing == missing and last.doubled >= doubled)
    if @tries(placement) and (last.year < year or (last.year == year and is_done)) {
      @has_match(found, placement)
    }
  }
}

// A year with no edit adds its points.
proof fn plain_year(walk: Walk, edits: [Edit], stage: Stage) {
  require walk.leads_to(edits, stage), stage.year >= walk.start()

  claim walk.fit(edits, stage.year + 1) == walk.fit(edits, stage.year) + walk.points(stage)
}

// A year with an edit costs the penalty, and leaves the years before it as they were.
proof fn edited_year(walk: Walk, edits: [Edit], change: Edit) {
  require change.year >= walk.start()

  claim walk.fit(edits + [change], change.year + 1) == walk.fit(edits, change.year) - 60

  spec years = range_list(walk.start(), change.year)
  prove every year in years {
    walk.pair.points_in(walk.first_year, edits + [change], year)
      == walk.pair.points_in(walk.first_year, edits, year)
  }
}

// The attempt that's one edit short of a stage.
spec fn without_one(attempts: [List<Attempt?>], stage: Stage, kind: EditKind) -> Attempt? {
  match kind {
    :missing => if stage.missing > 0 {
      attempt_at(attempts, stage.missing - 1, stage.doubled)
    } else {
      none
    }
    :doubled => if stage.doubled > 0 {
      attempt_at(attempts, stage.missing, stage.doubled - 1)
    } else {
      none
    }
  }
}

spec fn attempt_at(attempts: [List<Attempt?>], missing: Int, doubled: Int) -> Attempt? {
  row = try attempts.get(missing)
  try row.get(doubled)
}

// Whether an attempt is one of those from before the year, with the year's points or an edit in it.
spec fn Walk.is_step(self, before: [List<Attempt?>], attempt: Attempt, stage: Stage) -> Bool {
  if attempt_at(before, stage.missing, stage.doubled) is some(held)
      and attempt.edits == held.edits
      and attempt.score == held.score + @points(stage) {
    return true
  }

  stage.year > @start()
    and attempt.edits.last() is some(change)
    and change.year == stage.year
    and without_one(before, stage, change.kind) is some(earlier)
    and attempt.edits == earlier.edits + [change]
    and attempt.score == earlier.score - 60
}

// Whether this stage's attempt is the next to go through the year.
spec fn Walk.is_due(self, attempts: [List<Attempt?>], stage: Stage) -> Bool {
  stage.year >= @start()
    and stage.missing >= 0
    and 0 <= stage.doubled <= @max_edits - stage.missing
    and @is_at(attempts, stage.year, stage.missing, stage.doubled + 1)
}

proof fn stays_real(walk: Walk, before: [List<Attempt?>], next: Attempt?, stage: Stage) {
  require walk.is_due(before, stage)
  require if next is some(attempt) and walk.ring(stage) < walk.pair.sample.size {
    walk.is_step(before, attempt, stage)
  }

  claim walk.is_real(next, stage.next())

  if next is some(attempt) and walk.ring(stage) < walk.pair.sample.size {
    can_finish(walk, before, stage)
    if attempt.edits.last() is some(change)
        and change.year == stage.year
        and without_one(before, stage, change.kind) is some(earlier) {
      edited_year(walk, earlier.edits, change)
    }
  }
}

// An attempt that takes the year's points has the score of its edits up to the end of that year.
proof fn can_finish(walk: Walk, attempts: [List<Attempt?>], stage: Stage) {
  require walk.is_due(attempts, stage), walk.ring(stage) < walk.pair.sample.size

  claim if attempts[stage.missing][stage.doubled] is some(attempt) {
    walk.leads_to(attempt.edits, stage)
      and attempt.edits.size == stage.missing + stage.doubled
      and walk.fit(attempt.edits, stage.year + 1) == attempt.score + walk.points(stage)
  }
}

// Whether an attempt scores as much as any step from those before the year.
spec fn Walk.is_best_step(self, before: [List<Attempt?>], next: Attempt?, stage: Stage) -> Bool {
  (attempt_at(before, stage.missing, stage.doubled) is not some(held)
      or scores_at_least(next, held.score + @points(stage)))
    and (stage.year == @start()
      or without_one(before, stage, :missing) is not some(a)
      or scores_at_least(next, a.score - 60))
    and (stage.year == @start()
      or without_one(before, stage, :doubled) is not some(b)
      or scores_at_least(next, b.score - 60))
}

spec fn scores_at_least(held: Attempt?, least: Int) -> Bool {
  held is some(attempt) and attempt.score >= least
}

// Any way through the year has its last edit in that year, or has none there.
proof fn beats_one_way(
  walk: Walk,
  before: [List<Attempt?>],
  next: Attempt?,
  stage: Stage,
  edits: List<Edit>,
) {
  require walk.is_due(before, stage), walk.ring(stage) < walk.pair.sample.size
  require walk.is_best_step(before, next, stage), walk.leads_to(edits, stage.next())

  claim scores_at_least(next, walk.fit(edits, stage.year + 1))

  if edits.last() is some(change) and change.year == stage.year {
    spec earlier = edits[..edits.size - 1]
    spec from = if change.kind == :missing {
      Stage { ..stage, missing: stage.missing - 1 }
    } else {
      Stage { ..stage, doubled: stage.doubled - 1 }
    }

    edited_year(walk, earlier, change)
    prove walk.is_unbeaten(without_one(before, stage, change.kind), from)
  } else {
    // It then adds the same points as the attempt that was already here.
    plain_year(walk, edits, stage)
    prove walk.is_unbeaten(before[stage.missing][stage.doubled], stage)
  }
}

proof fn stays_unbeaten(walk: Walk, before: [List<Attempt?>], next: Attempt?, stage: Stage) {
  require walk.is_due(before, stage)
  require if walk.ring(stage) < walk.pair.sample.size { walk.is_best_step(before, next, stage) }

  claim walk.is_unbeaten(next, stage.next())

  if walk.ring(stage) < walk.pair.sample.size {
    prove every edits: List<Edit> {
      if walk.leads_to(edits, stage.next()) {
        scores_at_least(next, walk.fit(edits, stage.year + 1))
      }
    } by {
      beats_one_way(walk, before, next, stage, edits)
    }
  }
}

// Whether the overlap ends in this stage's year.
spec fn Walk.is_last(self, stage: Stage) -> Bool {
  @ring(stage) == @pair.sample.size - 1
    or (@ring(stage) < @pair.sample.size
      and stage.year == @pair.master_start + @pair.master.size - 1)
}

proof fn stays_covered(
  walk: Walk,
  attempts: [List<Attempt?>],
  earlier: [Candidate],
  found: [Candidate],
  stage: Stage,
) {
  require walk.is_due(attempts, stage)
  require walk.covers(earlier, stage.year, stage.missing, stage.doubled + 1)
  require earlier.is_prefix_of(found)
  require if walk.is_last(stage) and attempts[stage.missing][stage.doubled] is some(attempt) {
    found.last() is some(last)
      and last.placement.first_year == walk.first_year
      and last.last_year
        == walk.first_year + walk.pair.sample.size - 1 + stage.missing - stage.doubled
      and last.placement.edits.size == stage.missing + stage.doubled
      and last.score == attempt.score + walk.points(stage)
  }

  claim walk.covers(found, stage.year, stage.missing, stage.doubled)

  prove walk.is_unbeaten(attempts[stage.missing][stage.doubled], stage)
  prove every placement: Placement {
    if walk.tries(placement) and walk.last_stage(placement) == stage {
      walk.has_match(found, placement)
    }
  }
}

// Keeps the evidence of every equation, in each of the four kinds that a monitor goes by. The
// functions that lead to `add_to_each` are inline, which makes a check about 7% shorter.
part of parity

// Each kind has one Evidence for each equation, at its position.
type Dossier {
  whole: List<Evidence>,

  // A fault that no one sensor explains leaves evidence that fades unevenly, and so can come to
  // look like any one sensor's. So blame goes by the evidence since the last such fault. Its base
  // is `whole`.
  since_unexplained: Excerpt,

  // A large error in a batch with a gap may be such a fault too, though the readings that would
  // show it were lost. So a removal also has to follow from the firm evidence, which counts all of
  // that doubtful batch's readings as lost. Its base is `since_unexplained`.
  firm: Excerpt,

  // What's left of any fault that had suspects can break an equation again, and get in the way of
  // identifying the next one. The evidence since the last report with suspects shows where some is
  // left. Its base is `whole`.
  since_suspects: Excerpt,
}
  where since_unexplained.evidence.size == whole.size,
    firm.evidence.size == whole.size,
    since_suspects.evidence.size == whole.size

// A kind of evidence that leaves some batches out of another kind, which is its base. It's only
// kept apart while the two differ, so that a check usually makes one pass over the equations. The
// rest of the time the base stands in for it, and its own list means nothing.
data Excerpt { evidence: List<Evidence>, is_apart: Bool = false }

// What one batch has shown, by each kind of evidence that a diagnosis goes by.
data Testimony {
  whole: Findings,
  since_unexplained: Findings,
  firm: Findings,
  breaks: Breaks,  // By the whole evidence.
}

// Adds a batch to each kind of evidence but `since_suspects`, which has to wait for the diagnosis.
// The `lost` readings are those that aren't to count, whether or not they arrived.
inline fn Monitor.add_evidence(edit self, batch: Batch, lost: SensorSet) -> Testimony {
  spec before = old self
  claim identical(self, Monitor { ..before, dossier: @dossier, has_new_limits: false })
  claim @dossier.since_suspects == before.dossier.since_suspects
  claim before.testifies(result, batch, lost)
  claim before.passes_evidence_to(self, batch, lost)

  proof excerpt_shows_no_more(@without(lost), batch)
  is_doubtful = @is_doubtful(batch, lost)
  @has_new_limits = false  // Any batch makes the checkpoint out of date.
  edit dossier = @dossier
  if is_doubtful {
    dossier.firm.set_apart(dossier.since_unexplained.or_base(dossier.whole))
  }

  (whole, breaks) = add_to_each(edit dossier.whole, @equations, @in_use, lost, batch)
  if whole.is_unexplained() {
    dossier.since_unexplained.restart()
    dossier.firm.is_apart = false
    return Testimony { whole, since_unexplained: whole, firm: whole, breaks }
  }

  since_unexplained =
    dossier.since_unexplained.add_batch(dossier.whole, @equations, @in_use, lost, batch) else whole
  proof stays_nested(before, dossier, batch, lost)
  base = dossier.since_unexplained.or_base(dossier.whole)
  uncounted = if is_doubtful { @in_use } else { lost }
  firm = dossier.firm.add_batch(base, @equations, @in_use, uncounted, batch) else since_unexplained
  Testimony { whole, since_unexplained, firm, breaks }
}

// Starts `since_suspects` again, or else gives it the batch that the other kinds already have.
inline fn Monitor.update_since_suspects(
  edit self,
  has_suspects: Bool,
  batch: Batch,
  lost: SensorSet,
) {
  proved require not @has_new_limits

  spec before = old self
  claim identical(self, Monitor {
    ..before,
    dossier: Dossier { ..before.dossier, since_suspects: @dossier.since_suspects },
  })

  claim if has_suspects {
    @ledger(:since_suspects).is_blank()
  } else if before.dossier.since_suspects.is_apart {
    before.ledger(:since_suspects).becomes(batch, lost, @dossier.of(:since_suspects))
  } else {
    not @dossier.since_suspects.is_apart
  }

  if has_suspects {
    @dossier.since_suspects.restart()
  } else {
    _ = @dossier.since_suspects.add_batch(@dossier.whole, @equations, @in_use, lost, batch)
  }
}

// Whether the batch has a gap, and an error that's beyond the noise.
fn Monitor.is_doubtful(self, batch: Batch, lost: SensorSet) -> Bool {
  claim result
    == (@has_gap(lost)
      and any equation in @equations { contradicts(equation, @present(lost), batch) })

  // With no readings there's no error, so a glitch that's ridden out can skip the loop.
  present = @present(lost)
  if present == @in_use or present.is_empty() { return false }
  @equations.any(equation => {
    present.has_all(equation.involved) and equation.residual(batch).abs() > equation.noise_limit
  })
}

// Whether evidence from up to the last report with suspects is so near a limit that good readings
// could break an equation again.
fn Monitor.could_relapse(self) -> Bool {
  spec all = @dossier.of(:whole)
  spec later = @dossier.of(:since_suspects)
  claim result == any at, equation in @equations {
    @in_use.has_all(equation.involved) and all[at] != later[at] and all[at].is_near_limit(equation)
  }

  Dossier { whole, since_suspects, .. } = @dossier
  if not since_suspects.is_apart { return false }
  for at, equation in @equations {
    if not @in_use.has_all(equation.involved) { continue }
    if whole[at] != since_suspects.evidence[at] and whole[at].is_near_limit(equation) {
      return true
    }
  }

  false
}

fn Dossier.new(equation_count: Size) -> Dossier {
  whole = List.filled(equation_count, Evidence {})
  blank = Excerpt { evidence: whole }
  Dossier { whole, since_unexplained: blank, firm: blank, since_suspects: blank }
}

// Clears each kind of evidence for the equation at this position.
fn Dossier.clear(edit self, at: Size) {
  require at < @whole.size

  @whole[at] = Evidence {}
  @since_unexplained.evidence[at] = Evidence {}
  @firm.evidence[at] = Evidence {}
  @since_suspects.evidence[at] = Evidence {}
}

// The evidence once each equation's wander limit has lost this much.
fn Dossier.carried_over(self, narrowings: [Limit]) -> Dossier {
  require narrowings.size == @whole.size

  Dossier {
    whole: carry_over(@whole, narrowings),
    since_unexplained: @since_unexplained.carried_over(narrowings),
    firm: @firm.carried_over(narrowings),
    since_suspects: @since_suspects.carried_over(narrowings),
  }
}

// Its own evidence while it's kept apart, and otherwise its base's.
fn Excerpt.or_base(self, base: [Evidence]) -> [Evidence] {
  if @is_apart { @evidence[..] } else { base }
}

// Leaves out every batch so far.
fn Excerpt.restart(edit self) {
  @evidence.fill(Evidence {})
  @is_apart = true
}

// Keeps the evidence as it is, so that the base can take a batch that this leaves out.
fn Excerpt.set_apart(edit self, base: [Evidence]) {
  require base.size == @evidence.size

  claim @is_apart and @evidence == if old @is_apart { old @evidence } else { base }

  if @is_apart { return }
  for at in 0..@evidence.size { @evidence[at] = base[at] }
  @is_apart = true
}

// Adds a batch that the base already has, and rejoins the base once they're alike. Returns none if
// it wasn't kept apart, since the base's findings are then its own.
inline fn Excerpt.add_batch(
  edit self,
  base: [Evidence],
  equations: [Equation],
  in_use: SensorSet,
  lost: SensorSet,
  batch: Batch,
) -> Findings? {
  require base.size == equations.size, @evidence.size == equations.size <= max_equations
  proved require every equation in equations { not equation.involved.is_empty() }

  spec was = Ledger { equations, in_use, evidence: old @evidence }
  claim @evidence.size == equations.size
  claim match result {
    none => not old @is_apart and not @is_apart
    some(findings) => old @is_apart
      and Ledger { ..was, in_use: in_use.difference(lost) }.finds(batch, findings)
      and was.becomes(batch, lost, @or_base(base))
      and was.leaves_the_rest(@evidence)
  }

  if not @is_apart { return none }
  (findings, _) = add_to_each(edit @evidence, equations, in_use, lost, batch)
  @is_apart = not are_alike(equations, in_use, base, @evidence)
  findings
}

fn Excerpt.carried_over(self, narrowings: [Limit]) -> Excerpt {
  require narrowings.size == @evidence.size

  Excerpt { evidence: carry_over(@evidence, narrowings), is_apart: @is_apart }
}

fn carry_over(evidence: [Evidence], narrowings: [Limit]) -> List<Evidence> {
  require narrowings.size == evidence.size

  claim result.size == evidence.size
  claim every at, carried in result { carried.is_carried_from(evidence[at], narrowings[at]) }

  List.filled_by(evidence.size, at => evidence[at].carried_over(narrowings[at]))
}

// Adds the batch to the evidence of each equation whose sensors are all in use, or sets it back if
// one of their readings is lost.
fn add_to_each(
  edit evidence: [Evidence],
  equations: [Equation],
  in_use: SensorSet,
  lost: SensorSet,
  batch: Batch,
) -> (Findings, Breaks) {
  require evidence.size == equations.size <= max_equations
  proved require every equation in equations { not equation.involved.is_empty() }

  spec ledger = Ledger { equations, in_use: in_use.difference(lost), evidence: old evidence }
  claim ledger.finds(batch, result.0)
  claim every at in 0..equations.size { result.1[at] == ledger.breaks(at, batch) }
  claim every at, equation in equations {
    if ledger.in_use.has_all(equation.involved) {
      evidence[at].follows((old evidence)[at], equation, equation.residual(batch))
    } else if in_use.has_all(equation.involved) {
      evidence[at].is_set_back_from((old evidence)[at], equation)
    } else {
      evidence[at] == (old evidence)[at]
    }
  }

  present = in_use.difference(lost)
  var findings = Findings.new(present), breaks: Breaks = [false; max_equations]
  for at, equation in equations {
    invariant every later in at..evidence.size { evidence[later] == (old evidence)[later] }
    invariant every other in 0..equations.size {
      breaks[other] == (other < at and ledger.breaks(other, batch))
    }

    invariant every id: SensorId {
      findings.vouched_for.has(id) == any done in 0..at { ledger.vouches_at(done, id, batch) }
    }

    if present.has_all(equation.involved) {
      is_broken = evidence[at].add(equation, equation.residual(batch))
      findings.add(equation, is_broken)
      if is_broken { breaks[at] = true }
    } else if in_use.has_all(equation.involved) {
      evidence[at].set_back(equation)
    }
  }

  (findings, breaks)
}

// Whether the evidence is the same for each equation whose sensors are all in use.
fn are_alike(equations: [Equation], in_use: SensorSet, a: [Evidence], b: [Evidence]) -> Bool {
  require a.size == equations.size, b.size == equations.size

  claim result == every at, equation in equations {
    if in_use.has_all(equation.involved) { a[at] == b[at] }
  }

  for at, equation in equations {
    if in_use.has_all(equation.involved) and a[at] != b[at] { return false }
  }

  true
}

// What stays true from one round to the next, and why sharing the sifting out among the cores loses
// nothing.
part of search

// Its parts agree on what's unexplained, all that it proposed was allowed, and its lists have all
// that still is.
spec fn Search.is_sound<S: Source>(self, library: Index<S>) -> Bool {
  stage = @found.stage_after(@found.proposed)
  @unexplained == stage.unexplained
    and is_ascending(@unexplained)
    and @sample.stage == stage
    and @sieve.stage == stage
    and @choices.size == @found.proposed.size
    and all_were_allowed(@found)
    and (every list in @lists { library.owns(list) })
    and if library.contents() is some(contents) { library.hides_none(contents, @lists, stage) }
}

spec fn is_about(found: Findings, measured: [Peak], tolerance: Tolerance, scan: Scan) -> Bool {
  is_permutation(found.measured, measured) and found.tolerance == tolerance and found.scan == scan
}

// They only differ by substances that were proposed since.
spec fn continues(found: Findings, earlier: Findings) -> Bool {
  found.measured == earlier.measured
    and found.tolerance == earlier.tolerance
    and found.scan == earlier.scan
    and earlier.proposed.is_prefix_of(found.proposed)
}

// If the lists were current, the next ones are, and have whatever they had that's still allowed.
spec fn were_sifted<S: Source>(
  library: Index<S>,
  contents: [u8],
  lists: [Shortlist],
  next: [Shortlist],
  stage: Stage,
) -> Bool {
  if every list in lists { library.is_current(contents, list) } {
    (every list in next { library.is_current(contents, list) }) and every sought: Sought {
      if is_on(lists, sought) and is_allowed(sought, stage) { is_on(next, sought) }
    }
  }
}

spec fn is_sifted<S: Source>(
  library: Index<S>,
  lists: [Shortlist],
  sifted: Sifted,
  stage: Stage,
) -> Bool {
  opaque

  (every list in sifted.0 { library.owns(list) })
    and (every rival in sifted.1 { library.has_block(rival.id.block) })
    and if library.contents() is some(contents) {
      were_sifted(library, contents, lists, sifted.0, stage)
    }
}

proof fn has_all_rivals<S: Source>(
  library: Index<S>,
  parts: [List<Contender>],
  rivals: [Contender],
) {
  require jobs.is_joined(rivals, parts)
  require every part in parts {
    every rival in part { library.has_block(rival.id.block) }
  }

  claim every rival in rivals { library.has_block(rival.id.block) } by {
    unfold jobs.is_joined(rivals, parts)
  }
}

proof fn sifts_every_list<S: Source>(
  library: Index<S>,
  contents: [u8],
  before: [Shortlist],
  shares: [jobs.Share],
  passed: [List<Shortlist>],
  lists: [Shortlist],
  stage: Stage,
) {
  require jobs.is_joined(lists, passed), passed.size == shares.size
  require every at in 0..before.size {
    any share in shares { share.from <= at < share.to }
  }

  require every k, share in shares {
    share.from <= share.to <= before.size
      and were_sifted(library, contents, before[share.from..share.to], passed[k], stage)
  }

  claim were_sifted(library, contents, before, lists, stage)

  if every list in before { library.is_current(contents, list) } {
    unfold jobs.is_joined(lists, passed)
    prove every k, part in passed {
      every list in part { library.is_current(contents, list) }
    } by {
      prove every other in before[shares[k].from..shares[k].to] {
        library.is_current(contents, other)
      }
    }

    prove every at, list in before {
      every sought: Sought {
        if list.has(sought) and is_allowed(sought, stage) { is_on(lists, sought) }
      }
    } by {
      if shares.find_where(share => share.from <= at < share.to) is some(k) {
        prove identical(before[shares[k].from..shares[k].to][at - shares[k].from], list)
        prove every other in before[shares[k].from..shares[k].to] {
          library.is_current(contents, other)
        }

        prove is_on(passed[k], sought)
      }
    }
  }
}

// Why sharing the sifting out among the cores loses nothing.
part of search

// If the lists were current, the next ones are, and have whatever they had that's still allowed.
spec fn were_sifted<S: Source>(
  library: Index<S>,
  contents: [u8],
  lists: [Shortlist],
  next: [Shortlist],
  stage: Stage,
) -> Bool {
  if every list in lists { library.is_current(contents, list) } {
    (every list in next { library.is_current(contents, list) }) and every sought: Sought {
      if is_on(lists, sought) and is_allowed(sought, stage) { is_on(next, sought) }
    }
  }
}

proof fn sifts_every_list<S: Source>(
  library: Index<S>,
  contents: [u8],
  before: [Shortlist],
  shares: [jobs.Share],
  passed: [List<Shortlist>],
  lists: [Shortlist],
  stage: Stage,
) {
  require jobs.is_joined(lists, passed), passed.size == shares.size
  require every at in 0..before.size {
    any share in shares { share.from <= at < share.to }
  }

  require every k, share in shares {
    share.from <= share.to <= before.size
      and were_sifted(library, contents, before[share.from..share.to], passed[k], stage)
  }

  claim were_sifted(library, contents, before, lists, stage)

  if every list in before { library.is_current(contents, list) } {
    prove every at, list in before {
      every sought: Sought {
        if list.has(sought) and is_allowed(sought, stage) { is_on(lists, sought) }
      }
    } by {
      if shares.find_where(share => share.from <= at < share.to) is some(k) {
        prove is_on(passed[k], sought)
      }
    }
  }
}

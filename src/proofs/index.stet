// Why the first round's shortlists have every substance that could be proposed.
part of index

spec fn Index.is_shortlist_of(
  self,
  contents: [u8],
  number: Int,
  list: Shortlist,
  stage: Stage,
) -> Bool {
  @is_current(contents, list) and every sought: Sought {
    if sought.id.block == number and @has(contents, sought) and is_allowed(sought, stage) {
      list.has(sought)
    }
  }
}

spec fn Index.are_shortlists_of(self, share: Share, lists: [Shortlist], stage: Stage) -> Bool {
  lists.size == share.to - share.from and every k, list in lists {
    @owns(list)
      and if @contents() is some(contents) {
        @is_shortlist_of(contents, share.from + k, list, stage)
      }
  }
}

proof fn has_pair_of_bins(measured: BinSet, stage: Stage, pattern: [ReferencePeak]) {
  require is_first_round(measured, stage), stage.has_key_pair(pattern)
  claim block.has_wanted_pair(pattern, measured)

  prove every place in 0..substance.key_total(pattern) {
    if stage.is_measured(substance.key_spacing(pattern, place)) {
      measured.has(block.key_bin(pattern, place))
    }
  } by {
    substance.key_is_a_peak(pattern, place)
  }
}

pub proof fn owns_all<S: Source>(library: Index<S>, parts: [List<Shortlist>], lists: [Shortlist]) {
  require jobs.is_joined(lists, parts),
    every part in parts {
      every list in part { library.owns(list) }
    }

  claim every list in lists { library.owns(list) } by { unfold jobs.is_joined(lists, parts) }
}

proof fn covers_every_block<S: Source>(
  library: Index<S>,
  contents: [u8],
  shares: [Share],
  found: [List<Shortlist>],
  lists: [Shortlist],
  stage: Stage,
) {
  require jobs.is_joined(lists, found), found.size == shares.size
  require every number in 0..library.blocks.size {
    any share in shares { share.from <= number < share.to }
  }

  require every at, share in shares {
    found[at].size == share.to - share.from and every k, list in found[at] {
      library.is_shortlist_of(contents, share.from + k, list, stage)
    }
  }

  claim library.hides_none(contents, lists, stage)

  unfold jobs.is_joined(lists, found)
  prove every list in lists { library.is_current(contents, list) }
  prove every sought: Sought {
    if library.has(contents, sought) and is_allowed(sought, stage) { is_on(lists, sought) }
  } by {
    if shares.find_where(share => share.from <= sought.id.block < share.to) is some(at) {
      prove found[at][sought.id.block - shares[at].from].has(sought)
    }
  }
}

// Shares out a search's jobs among the cores. The jobs of one share can use the same buffer.
import cores

// Starting the other cores takes about as long as searching this much of an index.
const bytes_for_one_core = 4_000_000

// The jobs from `from` up to `to`.
pub data Share { from: Size, to: Size }

// Shares out the jobs from 0 to `count`. Together they're as much work as searching `bytes` of an
// index.
pub fn shares(count: Size, bytes: i128) -> List<Share> {
  claim every share in result { share.from <= share.to <= count }
  claim every job in 0..count {
    any share in result { share.from <= job < share.to }
  }

  core_count = if bytes <= bytes_for_one_core { 1 } else { cores.count() }
  var made = List<Share>(), from: Size = 0
  while from < count {
    // The shares get smaller, so that the cores finish together even if one starts late.
    to = if core_count <= 1 { count } else { from + (count - from) / core_count / 2 + 1 }
    made.push(Share { from, to })
    from = to
  }

  made
}

// The list has the items of each share's results, and no others.
pub spec fn is_joined<T: Exact>(all: [T], parts: [List<T>]) -> Bool {
  opaque

  (every part in parts {
    every item in part {
      any other in all { identical(item, other) }
    }
  })
    and every item in all {
      any part in parts {
        any other in part { identical(item, other) }
      }
    }
}

pub fn joined<T: Copy>(take parts: List<List<T>>) -> List<T> {
  claim is_joined(result, old parts)

  var all = List<T>()
  for done, part in take parts {
    invariant identical(all, (old parts)[..done].flat_map(earlier => earlier))

    all.append(part)
  }

  all
}

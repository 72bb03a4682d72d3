// Shares out a search's jobs among the cores. Each core keeps one buffer for all of its jobs.
import cores

// Starting the other cores takes about as long as searching this much of an index.
const bytes_for_one_core = 4_000_000

locked port Queue = Numbers { draw }

type Numbers { next: Size = 0, count: Size }

fn Numbers.draw(edit self) -> Size? {
  if @next >= @count { return none }

  @next += 1
  @next - 1
}

// Returns the results of the jobs from 0 to `count`, in any order. Together they're as much work as
// searching `bytes` of an index.
pub inline fn run<R: Copy + Owned, E: Copy>(
  count: Size,
  bytes: Int,
  job: concurrent fn(Size, edit List<u8>) -> R fails E,
) -> List<R> {
  core_count = if bytes <= bytes_for_one_core { 1 } else { min(cores.count(), count) }
  var results = List<R>()
  with Queue = Numbers { count } {
    shares = cores.map(List.filled(core_count, 0), _ => {
      var buffer = List<u8>(), share = List<R>()
      while Queue.draw() is some(number) { share.push(job(number, edit buffer)) }
      share
    })

    for share in take shares { results.append(share) }
  }

  results
}

type Broken { number: Int }

fn run<E: Copy>(count: Size, bytes: Int, job: concurrent fn(Size) -> Int fails E) -> List<Int> {
  cores
    .map(shares(count, bytes), share => {
      List.filled_by(share.to - share.from, at => job(share.from + at))
    })
    .flatten()
}

test "every job is done once, however the cores take turns" {
  bytes = each(0, bytes_for_one_core + 1)
  simulate(() => {
    done = run(9, bytes, number => number)
    expect done.sorted() == List.filled_by(9, number => number)
  })
}

test "one job's failure is never lost among the others" {
  broken = each(0, 4, 8)
  simulate(() => {
    expect run(9, bytes_for_one_core + 1, number => {
      if number == broken { fail Broken { number } }
      number
    }) fails Broken { number: broken }
  })
}

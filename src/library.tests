import ./notation { Problem }

fn read_all(text: [u8]) -> List<Substance> {
  var reader = Reader.new()
  var substances = text.lines().filter_map(line => reader.read_line(line))
  if reader.finish() is some(last) { substances.push(last) }
  substances
}

test "each name takes the peaks below it" {
  [salt, other] = read_all("# cards\n[ Sel gemme é ]\n2,821 100\n\n1.994 55\n[K4[Fe] #2]\n1 1\n2 4")
    else panic("expected two substances")
  expect salt.name == "Sel gemme é" and other.name == "K4[Fe] #2"
  expect salt.pattern.map(peak => (peak.spacing, peak.percent)) == [(1_9940, 55), (2_8210, 100)]
  expect other.pattern.map(peak => (peak.spacing, peak.percent)) == [(1_0000, 25), (2_0000, 100)]
}

test "a library may be only comments" { expect read_all("# nothing yet\n") == [] }

test "a mistake is refused with its line" {
  (text, line_number, problem) = each(
    ("\n2.8 100", 2, Problem.no_name),
    ("[a]\n1 1\n2 2\n[b", 4, Problem.bad_name),
    ("[ ]", 1, Problem.bad_name),
    ("[a]\n1 1\n[b]\n1 1\n2 2", 1, Problem.no_pair),
    ("[a]\n1 1\n2 2\n[b]", 4, Problem.no_pair),
    ("[a]\n1 1\n2", 3, Problem.not_a_peak),
  )

  expect read_all(text) fails Mistake { line_number, problem }
}

test "a name that isn't UTF-8 is refused" {
  expect read_all(['[', 0xe9, ']']) fails Mistake { line_number: 1, problem: :bad_name }
}

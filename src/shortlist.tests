import ./helpers { samples_of }
import ./model { Printout }

type Places = List<u8> where it.size <= 4
type Questions = List<Places> where it.size <= 6

// Asks one shortlist each question in turn, so that it answers from what the earlier ones left.
fn expect_same_as_whole_file(style: Style, samples: [Sample], questions: [List<Sample>]) {
  var shortlist = Shortlist(style, samples)
  for question in questions {
    left_out = question.map(sample => pair_of(sample))
    rest = samples.filter(sample => not left_out.has(pair_of(sample)))
    answer = shortlist.conflicting_samples(samples, left_out)
    expect (answer is not none) == (intersect(style, rest) is :conflict(_))
    if answer is some(group) {
      expect intersect(style, group) is :conflict(_) and group.all(sample => rest.has(sample))
    }
  }
}

test "answers as the whole file would" (printout: Printout, questions: Questions) {
  sweep = List.filled_by(each(0, 60), at => (at - 30, printout.reading(at - 30)))
  samples = samples_of(printout.pairs() + sweep + [(0, printout.reading(0))])

  // Many of the questions leave out the printout's slips, which are among its first lines.
  asked = questions.map(places => places.map(at => samples[Int(at) % min(samples.size, 9)]))
  expect_same_as_whole_file(each(printout.style, :floor), samples, asked)
}

test "both readings of a tie conflict, though one formula gives them both" {
  samples = samples_of([(0, 0), (1, 0), (3, 2), (5, 2), (1, 1), (1, 0)])
  questions: List<List<Sample>> = [[samples[1]], [], [samples[4]], [samples[0]]]
  expect_same_as_whole_file(:half_either, samples, questions)
}

test "few samples of a long file are listed, and one formula serves many questions" {
  pairs = List.filled_by(5000, raw => (raw, (4 * raw + 2) / 5))
  samples = samples_of(pairs + [(4999, 0)])
  var shortlist = Shortlist(:floor, samples)
  expect shortlist.conflicting_samples(samples, []) is not none
  for sample in samples[..50] {
    expect shortlist.conflicting_samples(samples, [pair_of(sample), pair_of(samples[5000])]) is none
  }

  expect shortlist.listed.size < 100 and shortlist.cleared.size == 1
}

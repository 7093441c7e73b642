import ./review { review }
import ./strands { weave }
import ./support/samples { two_stitches }

// The threads that are shown as followed by mistake, in each row.
fn strayed_threads(answers: [Int]) -> List<List<Int>> {
  made = two_stitches()
  dyed = revealed(made, review(made, answers))
  weave(made.pattern)
    .map(row => row.filter(it => dye_of(it, dyed) == :strayed).map(it => it.thread))
}

expect strayed_threads([3, 1]) == [[], [], [], [], [], []]
expect strayed_threads([1, 3]) == [[], [3], [3], [3], [3], [3]]
expect strayed_threads([0, 0]) == [[2], [2], [2], [2], [0, 2], [0]]
expect strayed_threads([2, 0]) == [[], [], [], [0], [0], [0]]

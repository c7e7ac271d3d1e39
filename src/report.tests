test "each outcome is counted under its own heading" {
  var tally = Tally {}
  tally.by_wrong_dots[1] = [1000, 0, 0, 0]
  tally.by_wrong_dots[9] = [0, 700, 200, 100]
  expect describe_throws(tally, Dirt { crumbs: 1.5, smudges: 2.0 }, 3) == """

    2,000 throws with seed 3. Crumbs lie on 1.5% of empty cells, and smudges hide 2% of dots.

    wrong dots  throws   right  refused  mistaken turn  mistaken face
             1   1,000   1,000        0              0              0
             9   1,000       0      700            200            100
           all   2,000   1,000      700            200            100
                        50.00%   35.00%         10.00%          5.00%

    """
}

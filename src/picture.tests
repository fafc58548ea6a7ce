import ./samples

test "half-built ramps" {
  expect ramps(samples.built([0, none, 8, 4], [9, 3, 6, none])) == """
    o  Red                                  o  Blue
    '--_                                    '--__-'^^'-_
        '-                                              ''--__
          '-_                                                 ''''''''''........
             '_           _--_
               '........''    ''----____
        |R1     |R2     |R3     |R4             |B1     |B2     |B3     |B4
        |slope  |(free) |hump   |slope          |hump   |slope  |flat   |(free)
        |100    |       |20     |20             |40     |40     |       |
    """
}

test "any ramps fit in 80 columns, with one mark in each of their own" (
  seed: Int,
  turns: samples.Turns,
) {
  picture = ramps(samples.played(seed, turns))
  lines = picture.lines()
  expect lines.all(line => line.size < 80)
  for column in 0..ramp_columns {
    for at in [column, column + ramp_columns + gutter] {
      expect lines[1..lines.size - 3].count(line => line.get(at) is some(mark) and mark != ' ') == 1
    }
  }
}

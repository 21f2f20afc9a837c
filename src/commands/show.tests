// Printing a box's contents and history.
import server/scenarios { move_clock }
import ../main { output_of, run_all, with_example_cafe, with_simple_cafe }

with scenarios

test "a box's history is remembered" {
  with_simple_cafe(() => {
    run_all(["weigh Catan 1199.5 -t 2"])
    move_clock(24h)
    run_all(["weigh Catan 1197 -t 3", "count Catan road=58", "weigh Catan 1197"])
    expect output_of("show catan") == """
      Catan should weigh 1197 g, and is on the shelf.

      piece    each  recorded  full  minimum
      die       4 g         2     2        2
      road    1.5 g        58    60       56
      robber    9 g         1     1        0

      2027-03-01  counted die=2, road=60, robber=1; weighed 1200 g
      2027-03-01  weighed 1199.5 g after table 2
      2027-03-02  weighed 1197 g after table 3 (3 g light)
      2027-03-02  counted road=58; should weigh 1197 g
      2027-03-02  weighed 1197 g

      """
  })
}

test "a count that was corrected stays in the history" {
  with_example_cafe(() => {
    run_all(["weigh Azul 900.3 -t 2", "weigh Azul 884 -t 4"])
    run_all(["count Azul tile=59", "count Azul tile=95", "weigh Azul 884"])
    expect output_of("show azul") == """
      Azul should weigh 884 g, and is off the shelf (95 × tile, needs 96).

      piece          each  recorded  full  minimum
      tile          3.2 g        95   100       96
      factory        12 g         9     9        9
      score marker  0.7 g         4     4        2

      2027-03-01  counted tile=100, factory=9, score marker=4; weighed 900 g
      2027-03-01  weighed 900.3 g after table 2
      2027-03-01  weighed 884 g after table 4 (16 g light)
      2027-03-01  counted tile=59; should weigh 768.8 g
      2027-03-01  counted tile=95; should weigh 884 g
      2027-03-01  weighed 884 g

      """
  })
}

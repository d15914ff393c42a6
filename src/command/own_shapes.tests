// Batches that aren't pooled, and take shapes of their own.

import server/scenarios { CommandResult, run_command }
import ../main { with_tool }
import ../testing/command { no_date, unpooled, usual_limits }
import ../testing/sheets { Values, one_box, series, shown, thermometer, to_csv }
import ../trial { Measurement }
import ./journey { journey_part }

// Batches A and B go rancid in a straight line, on day 450. Batch C does so exponentially, on 300.
fn mixed_shapes() -> Text {
  var rows = List<Measurement>()
  for batch in ["A", "B", "C"] {
    for oven in [35, 40, 45] {
      for day in (if oven == 35 { 0 } else { 7 })..=28 by 7 {
        age = F64(day) * (8400.0 * (1.0 / 298.15 - 1.0 / (F64(oven) + 273.15))).exp()
        rancidity = if batch == "C" { 0.8 * 5.0.pow(age / 300.0) } else { 0.8 + 3.2 * age / 450.0 }
        rows += one_box(batch, thermometer(F64(oven)), F64(day), Values {
          crunch: shown(9.0 - age / 300.0, 2),
          rancidity: shown(rancidity, 2),
          vitamin: shown(100.0 - age / 40.0, 1),
        })
      }
    }
  }

  to_csv(rows)
}

test "good batches don't hide a worse one whose change has another shape" with scenarios {
  report = """
    Shelf life at 25 °C: 291 days
    Limited by: rancidity in batch C

    Days to each limit, with 95% confidence
    attribute  limit        days  change                              batches
    crunch     at least 6    902  straight                            pooled (p = 1.000)
    rancidity  at most 4     291  exponential                         differ (p < 0.001)
    vitamin    at least 75  1006  straight (both fit; this is safer)  pooled (p = 1.000)

    Fits at 25 °C
    attribute  batch  start   per day  Ea kJ/mol  likeliest days  cautious days
    crunch     (all)   9.00  -0.00327       70.5             918            902
    rancidity  A      0.798  +0.00719       69.6             445            437
    rancidity  B      0.798  +0.00719       69.6             445            437
    rancidity  C      0.799   +0.538%       69.7             299            291
    vitamin    (all)  100.0   -0.0242       71.2            1034           1006

    Rates per day in storage
    attribute  batch  stored at  measured  Arrhenius
    crunch     (all)      35 °C  -0.00819   -0.00822
    crunch     (all)      40 °C   -0.0128    -0.0128
    crunch     (all)      45 °C   -0.0195    -0.0195
    rancidity  A          35 °C   +0.0179    +0.0179
    rancidity  A          40 °C   +0.0276    +0.0276
    rancidity  A          45 °C   +0.0420    +0.0420
    rancidity  B          35 °C   +0.0179    +0.0179
    rancidity  B          40 °C   +0.0276    +0.0276
    rancidity  B          45 °C   +0.0420    +0.0420
    rancidity  C          35 °C    +1.33%     +1.34%
    rancidity  C          40 °C    +2.08%     +2.07%
    rancidity  C          45 °C    +3.15%     +3.15%
    vitamin    (all)      35 °C   -0.0614    -0.0614
    vitamin    (all)      40 °C   -0.0957    -0.0957
    vitamin    (all)      45 °C    -0.147     -0.147

    """

  with_tool(() => {
    expect run_command(usual_limits, input: mixed_shapes()) == CommandResult { stdout: report }
    expect journey_part("30@38", input: mixed_shapes()) == """
      Shelf life with the journey, then at 25 °C: 226 days
      Limited by: rancidity in batch C
      Left on arrival: 196 days

      Days to each limit, if the journey ended after each leg
      leg  days  counted at  crunch  rancidity  vitamin
        1    30       38 °C     834        226      938
      """
  })
}

// Three batches whose crunch and vitamin are alike, and last over 700 days.
fn with_rancidity(rows: [Measurement]) -> Text {
  others = ["A", "B", "C"].flat_map(batch => {
    crunch = series(batch, :crunch, 9.0, 14.0, [
      (35, [8.85, 8.7, 8.55, 8.4]),
      (40, [8.76, 8.52, 8.28, 8.05]),
      (45, [8.62, 8.25, 7.87, 7.5]),
    ])

    crunch + series(batch, :vitamin, 100.0, 14.0, [
      (35, [99.1, 98.1, 97.2, 96.3]),
      (40, [98.5, 97.0, 95.5, 94.0]),
      (45, [97.7, 95.3, 93.0, 90.6]),
    ])
  })

  to_csv(rows + others)
}

test "a batch with its own shapes may start at 0, and is straight if it stays there"
    with scenarios {
  straight = series("A", :rancidity, 0.12, 14.0, [
    (35, [0.31, 0.49, 0.68, 0.87]),
    (40, [0.42, 0.72, 1.01, 1.31]),
    (45, [0.59, 1.06, 1.53, 2.0]),
  ])

  growing = series("B", :rancidity, 0.0, 14.0, [
    (35, [0.09, 0.14, 0.21, 0.32]),
    (40, [0.12, 0.23, 0.44, 0.85]),
    (45, [0.17, 0.48, 1.37, 3.88]),
  ])

  blank = straight.map(row => Measurement { ..row, batch: "C", value: 0.0 })
  report = """
    Shelf life at 25 °C: 301 days
    Limited by: rancidity in batch B

    Days to each limit, with 95% confidence
    attribute  limit        days  change       batches
    crunch     at least 6    748  straight     pooled (p = 1.000)
    rancidity  at most 4     301  exponential  differ (p < 0.001)
    vitamin    at least 75   978  straight     pooled (p = 1.000)

    Fits at 25 °C
    attribute  batch   start   per day  Ea kJ/mol  likeliest days  cautious days
    crunch     (all)    9.00  -0.00398       75.2             753            748
    rancidity  A       0.121  +0.00496       75.4             782            773
    rancidity  B      0.0549    +1.26%       71.3             341            301
    rancidity  C           0         0        0.0     not reached    not reached
    vitamin    (all)     100   -0.0253       74.7             990            978

    Rates per day in storage
    attribute  batch  stored at  measured  Arrhenius
    crunch     (all)      35 °C   -0.0107    -0.0106
    crunch     (all)      40 °C   -0.0170    -0.0170
    crunch     (all)      45 °C   -0.0268    -0.0268
    rancidity  A          35 °C   +0.0133    +0.0133
    rancidity  A          40 °C   +0.0212    +0.0213
    rancidity  A          45 °C   +0.0335    +0.0335
    rancidity  B          35 °C    +3.20%     +3.19%
    rancidity  B          40 °C    +4.96%     +4.98%
    rancidity  B          45 °C    +7.66%     +7.65%
    rancidity  C          35 °C         0          0
    rancidity  C          40 °C         0          0
    rancidity  C          45 °C         0          0
    vitamin    (all)      35 °C   -0.0668    -0.0672
    vitamin    (all)      40 °C    -0.107     -0.107
    vitamin    (all)      45 °C    -0.168     -0.168

    """

  with_tool(() => {
    expect run_command(usual_limits, input: with_rancidity(straight + growing + blank))
      == CommandResult { stdout: report }
  })
}

test "of two batches with their own shapes and too few temperatures, the first is named"
    with scenarios {
  growing = series("A", :rancidity, 0.8, 14.0, [
    (35, [0.97, 1.19, 1.44, 1.76]),
    (45, [1.31, 2.15, 3.52, 5.76]),
  ])

  straight = series("B", :rancidity, 0.8, 14.0, [
    (35, [1.05, 1.3, 1.55, 1.8]),
    (45, [1.43, 2.05, 2.68, 3.3]),
  ])

  complete = series("C", :rancidity, 0.8, 14.0, [
    (35, [1.42, 2.05, 2.67, 3.29]),
    (40, [1.79, 2.79, 3.78, 4.78]),
    (45, [2.36, 3.93, 5.49, 7.05]),
  ])

  with_tool(() => {
    expect run_command(usual_limits, input: with_rancidity(growing + straight + complete))
      == no_date([
        "rancidity in batch A was measured after day 0 at 2 temperatures, and needs 3 {unpooled}",
      ])
  })
}

// `neighbors` and `check`. The scenes of each edit read `outline` and `areas`.
import server/scenarios
import ./helpers { output, with_lens, with_square }

test "neighbors are listed with each line that they share" with scenarios {
  with_square(() => expect output("neighbors 1") == "outside along markers 1 2 3 4 1\n")
  with_lens(() => {
    expect output("neighbors 2") == "area 1 along markers 7 6 5\narea 3 along markers 5 8 7\n"
    expect output("neighbors 1") == """
      outside along markers 3 4 1
      area 2 along markers 5 6 7
      area 3 along markers 1 5
      area 3 along markers 7 3

      """
  })
}

test "check counts a sound map" with scenarios {
  with_lens(() => expect output("check") == "sound: 8 markers, 10 stretches, 3 areas\n")
}

test "every space and tab goes, and nothing else" {
  expect remove(" \tG1  X-1.5\tY[#1 + 2] ") == "G1X-1.5Y[#1+2]".bytes
  expect remove("Ø\u{a0}6") == "Ø\u{a0}6".bytes
}

test "blanks between words, and in formulas and macros, don't matter" {
  line = each(
    "",
    "  N10 G0\tX-120.125  Y.5 Z1. E5",
    "/ g1 x 10 y -2",
    "G1 X[#1 + 2.5] Y[#2 - -10.25] F600",
    "#<depth> = [SIN [30] * 2]",
    "IF [#1 GT 5 AND #2 le 3] GOTO 9",
    "WHILE [#1 LT 5] DO 1",
    "N5 G2 X=SIN(30) CR=5 F100",
    "N6 CYCLE81 (10, 0, 2)",
    "G1 X1 ; G1 X2",
    "M1170 P1",
  )

  expect not may_matter(line)
}

test "a blank between two numbers may matter" {
  expect may_matter("G1 X{each("1", "1.")}{each(" ", "\t", " \t ")}{each("0", ".5")} Y2")
}

test "a blank may matter if it ends a name, or keeps letters from making one" {
  line = each("GOTOF START", "PART 2", "PART2 P3", "X=DEPTH Y2", "X=R_1 Y2", "G28 X Y", "T1 à é")
  expect may_matter(line)
}

test "any blank may matter in a line with a message" {
  expect may_matter(each("M117 Tool: 5", "N5 m118 X1 Y2", "M0 (MSG, T1 = 5)", "M0 ; debug, #1 #2"))
}

test "a blank between a number and a signed number may matter, outside square brackets" {
  expect may_matter(each("move -10 -20", "G1 X1 -2", "X1. \t+.5", "X[#1] Y1 -2", "X[1 -2", "]1 -2"))
  expect not may_matter(each("G1 X[#1 + 2.5] Y[#2 -10.25]", "X[[1] * 2 -3]", "#1 = #2 - 5"))
}

fn ran(quirks: Quirks, keys: Str) -> List<Text> {
  var mill = Mill.new(quirks)
  mill.receive(keys).lines.map(line => line.utf8_lossy())
}

test "the stand-in echoes, answers and prompts" {
  var mill = Mill.new(Quirks { status_every: 2 })
  expect mill.receive("M5\r").output.utf8_lossy()
    == "M5\r\n[MSG: N0 X10.500 Y0.000 F100]\r\nmill> M5\r\nok 1\r\nmill> "
  expect mill.receive("\u{4}").is_finished
}

test "each quirk damages the input" {
  expect ran(Quirks {}, "X12\u{7f}0\rY2\r") == ["X10", "Y2"]
  expect ran(Quirks { buffer: 5 }, "X10\rY2\r") == ["X10"]
  expect ran(Quirks { max_line: 2 }, "X10\r") == ["X1"]
  expect ran(Quirks { drop_key: 2 }, "X10\r") == ["X0"]
  expect ran(Quirks { garble_key: 3 }, "X10\r") == ["X11"]
  expect ran(Quirks { freeze_at_key: 5 }, "X10\rY2\r") == ["X10"]
}

test "a rejected line gets an error in place of its ok, and isn't carried out" {
  var mill = Mill.new(Quirks { reject: "G12" })
  response = mill.receive("N1 G12 X1\rG1\r")
  expect response.output.utf8_lossy() == "N1 G12 X1\r\nerror:20\r\nmill> G1\r\nok 1\r\nmill> "
  expect response.lines.map(line => line.utf8_lossy()) == ["G1"]
}

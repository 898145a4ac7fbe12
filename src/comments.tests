fn without(line: Str, style: Style = :both) -> Text? { remove(line, style)?.utf8_lossy() }

test "comments go, wherever they are" {
  expect without("G1 X10 (to the edge)") == "G1 X10"
  expect without("G1 X10.(edge) ; slowly (really") == "G1 X10."
  expect without("(first) G1(feed)X10 (a; b) Y2") == " G1X10  Y2"
  expect without(`T1 M6 (1/4" drill)`) == "T1 M6"
  expect without("#1=[2*3] (depth)(twice)") == "#1=[2*3]"
  expect without("; only a comment") == ";"
  expect without("G1 X10 \t ") == "G1 X10"
}

test "what may not be a comment stays" {
  line = each(
    "G1 X1(finish)0",
    "G1 X1 (never closed",
    "G1 X1 (one (inside) another) Y2",
    "G1 X1) (stray)",
    "G1 X=SIN(30)",
    "G1 X(R1+2) Y3",
    "CYCLE81 (10,0,2)",
    "POCKET_2(1,2)",
    `M117 "a;b"`,
    "M0 (MSG, change the tool)",
    "M0 ( debug , #1)",
    "(PROBEOPEN points.txt)",
    "#3006=1 (CHECK THE CLAMPS)",
    "G1 X1; G1 X2",
    "G1 X1; G1 X2 (second); G1 X3",
  )

  expect without(line) is none
}

test "a block after a semicolon, a string or an alarm stays, however it's written" {
  line = each(
    "G1 X1;#100=5.0",
    "G1 X1;/G1 X2",
    "G1 X1;(up)G0 Z5",
    "G1 X1; GOTO 100",
    "M117 'a;b'",
    "# 3006=1 (CHECK THE CLAMPS)",
  )

  expect without(line) is none
}

test "a style says which marks are comments" {
  expect without("X=SIN(30) (a) ; b", :semicolon) == "X=SIN(30) (a)"
  expect without("G1 X1; G1 X2", :semicolon) == "G1 X1"
  expect without("G1 X1 (a); G1 X2", :parentheses) == "G1 X1 ; G1 X2"
  expect without("G1 X1 (a) ; b", :neither) == "G1 X1 (a) ; b"
}

table Piece | text: Str   | is_comment: Bool {
  move      | "G1"        | false
  position  | "X-1.5"     | false
  feed      | "F200."     | false
  note      | "(a; note)" | true
  old_move  | "(G0 Z5)"   | true
}

test "every word stays, and every comment goes" (pieces: List<Piece>, has_remark: Bool) {
  line = pieces.map(piece => piece.text).join("") + if has_remark { " ; so (far" } else { "" }
  code = pieces.filter(piece => not piece.is_comment).map(piece => piece.text).join("")
  empty_comment = if not pieces.is_empty() { "()" } else if has_remark { ";" } else { "" }
  expect without(line) == if code.is_empty() { empty_comment } else { code }
}

table Gap      | text: Str {
  blank        | " "
  empty_block  | ";"
  block_delete | "/"
  second_level | "/2"
  note         | "(go up; fast)"
}

table Block  | text: Str {
  move       | "G0 Z5"
  formula    | "X[#1*SIN[30]]"
  assignment | "#100=5.0"
  named      | "#<depth> = 2"
  jump       | "GOTO 100"
  computed   | "GOTO#4"
  condition  | "IF [#1 GT 5] GOTO 9"
  repeat     | "WHILE[#1LT5]DO1"
  loop_start | "DO1"
  loop_end   | "END1"
}

test "no block after a semicolon is cut, whatever comes before or after it" (
  gaps: List<Gap>,
  is_numbered: Bool,
  block: Block,
  later: List<Piece>,
) {
  start = gaps.map(gap => gap.text).join("") + if is_numbered { "N20 " } else { "" }
  line = "G1 X1;{start}{block.text}" + later.map(piece => ";{piece.text}").join("")
  expect without(line) is none
  expect without(line, :semicolon) == "G1 X1"
}

test "an alarm keeps its text, however its number is written" {
  variable = "#{each("", " ", "0", "[")}{each("3000", "3006", "30 06")}"
  expect without("{variable}=1 (CHECK THE CLAMPS)") is none
}

test "a remark after a semicolon isn't taken for a block" {
  remark =
    each(" #1 drill", " DOWN 2 MM", " END OF PASS 1", "(rough)", "/// pass 2", " T1 is a tap")
  expect without("G1 X1;{remark}") == "G1 X1"
}

test "a block that a remark could begin like stays only if it looks like code" {
  (block, remark) = each(
    ("T1 M6", "T1 is a tap"),
    ("#1 = 2", "#1 drill"),
    ("DO 2", "do 2 passes"),
    ("END 1", "end 1 mm short"),
  )

  expect without("G1 X1; {block}") is none
  expect without("G1 X1; {remark}") == "G1 X1"
}

test "a second block stays, even if the rest of it isn't plain words" {
  block = each(
    "G0 Z#<safe>",
    "G2 X5 Y5 CR=5",
    "M98 <PART>",
    "N 20 GOTO 5",
    "goto 100",
    "if [#1 gt 5] goto 9",
  )

  expect without("G1 X1 Y2;{block}") is none
  expect without("G1 X1 Y2;{block}", :semicolon) == "G1 X1 Y2"
}

test "a remark may still have G-code's words in it" {
  remark = each("T2 is the 6 mm drill", "if it chatters, slow down", "go to G54", "Move 2")
  expect without("G1 X1 Y2 ; {remark}") == "G1 X1 Y2"
}

table Opening | text: Str {
  g_word      | "G0"
  m_word      | "M9"
  numbered    | "N2"
  goto_line   | "GOTO1"
  goto_named  | "GOTO#"
  goto_sum    | "GOTO["
  if_number   | "IF1"
  if_named    | "IF#"
  if_test     | "IF["
  while_true  | "WHILE1"
  while_named | "WHILE#"
  while_test  | "WHILE["
}

data Spelling { is_lower: Bool, has_space: Bool, has_tab: Bool }

test "nothing that begins like a block is cut, however it's spelled and whatever the rest is" (
  gaps: List<Gap>,
  follows_remark: Bool,
  opening: Opening,
  spellings: [Spelling; 6],
  rest: Text,
) {
  var line = "G1 X1;"
  line += if follows_remark { "T#<tool>;" } else { gaps.map(gap => gap.text).join("") }
  for at, byte in opening.text.bytes {
    spelling = spellings[at]
    if spelling.has_space { line += " " }
    if spelling.has_tab { line += "\t" }
    line.push_char(Char(if spelling.is_lower { byte.lower_ascii() } else { byte }))
  }

  expect without(line + rest) is none
}

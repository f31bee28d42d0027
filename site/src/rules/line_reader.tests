import ./helpers { capitals, clause, heard, indentation, say, spaces }

test "a clause renames, shortens or silences what it covers, and nothing else" {
  expect heard("x => y;", [clause("=>", say("maps to"))]).0 == "x maps to y semicolon"
  expect heard("function(a)", [clause("function (", :shorten)]).0 == "func paren a right paren"
  expect heard("self.a.b", [clause("self.", :silence)]).0 == "a dot b"
}

test "capitals and blanks can be shortened" {
  clauses = [capitals(:shorten), spaces(:shorten), indentation(:shorten)]
  expect heard("\t  MAX a   b", clauses).0 == "6 cap max a space b"
}

test "the clause that covers the most wins, wherever it is in the list" {
  (one, two) = (clause("=", say("gets")), clause("==", say("is")))
  expect heard("a = b == c", each([one, two], [two, one])).0 == "a gets b is c"
}

test "a later clause is an exception to an earlier one" {
  (rule, exception) = (clause(",", :silence), Clause { ..clause(",", :in_full), quoting: :inside })
  expect heard(",`,`", [rule, exception]).0 == "backtick comma backtick"
  expect heard(",`,`", [exception, rule]).0 == "backtick backtick"
}

expect heard("a -b", [spaces(:in_full)]).0 == "a space minus b"

test "a combining mark is spoken, unless it's a letter's accent" {
  expect heard("a =\u{338} b", []).0 == "a equals symbol 0338 b"
  expect heard("v\u{20d7}", []).0 == "v symbol 20d7"
  expect heard("cafe\u{301}", []).0 == "cafe\u{301}"
}

test "an acronym stays whole before Chinese, Japanese or Korean" {
  expect heard("// 发送HTTP请求", []).0 == "slash slash 发送 all caps http 请求"
  expect heard("URLを入力", []).0 == "all caps url を入力"
  expect heard("ID가 없음", []).0 == "all caps id 가 없음"
  expect heard("HTTPHeader URLs X轴", []).0 == "all caps http cap header all caps url s cap x轴"
  expect heard("// 发送HTTP请求", [clause("HTTP", say("web"))]).0 == "slash slash 发送 web 请求"
}

test "digits of another script make a number, and not a name" {
  between_names = Clause { ..clause(".", :silence), previous: :name, next: :name }
  expect heard("a.b ３.５", [between_names]).0 == "a b ３ dot ５"
  expect heard("１２３４５", [clause("１２３４５", :shorten)]).0 == "１２３４５"
}

import ./clauses { Target }
import ./helpers { clause, say }
import ./lines { split_lines }

fn spoken(code: Str, clauses: [Clause]) -> Text {
  read_line(split_lines(code)[0], clauses).words().join(" ")
}

test "a clause renames, shortens or silences what it covers, and nothing else" {
  expect spoken("x => y;", [clause("=>", say("maps to"))]) == "x maps to y semicolon"
  expect spoken("function(a)", [clause("function (", :shorten)]) == "func paren a right paren"
  expect spoken("self.a.b", [clause("self.", :silence)]) == "a dot b"
}

test "capitals and blanks can be shortened" {
  clauses =
    [Target.capitals, :spaces, :indentation].map(target => Clause { target, effect: :shorten })
  expect spoken("\t  MAX a   b", clauses) == "6 cap max a space b"
}

test "the clause that covers the most wins, wherever it is in the list" {
  (one, two) = (clause("=", say("gets")), clause("==", say("is")))
  expect spoken("a = b == c", each([one, two], [two, one])) == "a gets b is c"
}

test "a later clause is an exception to an earlier one" {
  (rule, exception) = (clause(",", :silence), Clause { ..clause(",", :in_full), quoting: :inside })
  expect spoken(",`,`", [rule, exception]) == "backtick comma backtick"
  expect spoken(",`,`", [exception, rule]) == "backtick backtick"
}

expect spoken("a -b", [Clause { target: :spaces, effect: :in_full }]) == "a space minus b"

test "a combining mark is spoken, unless it's a letter's accent" {
  expect spoken("a =\u{338} b", []) == "a equals symbol 0338 b"
  expect spoken("v\u{20d7}", []) == "v symbol 20d7"
  expect spoken("cafe\u{301}", []) == "cafe\u{301}"
}

test "an acronym stays whole before Chinese, Japanese or Korean" {
  expect spoken("// 发送HTTP请求", []) == "slash slash 发送 all caps http 请求"
  expect spoken("URLを入力", []) == "all caps url を入力"
  expect spoken("ID가 없음", []) == "all caps id 가 없음"
  expect spoken("HTTPHeader URLs X轴", []) == "all caps http cap header all caps url s cap x轴"
  expect spoken("// 发送HTTP请求", [clause("HTTP", say("web"))]) == "slash slash 发送 web 请求"
}

test "digits of another script make a number, and not a name" {
  between_names = Clause { ..clause(".", :silence), previous: :name, next: :name }
  expect spoken("a.b ３.５", [between_names]) == "a b ３ dot ５"
  expect spoken("１２３４５", [clause("１２３４５", :shorten)]) == "１２３４５"
}

fn applied_to_13(answer: Str) -> Int? { parse(answer)?.applied_to(13) }

test applied_to_13 {
  "17"     => 17
  "017"    => 17
  "0"      => 0
  "+4"     => 17
  "-4"     => 9
  "-0"     => 13
  "-20"    => -7
  "3,601"  => 3601
  "+1,000" => 1013
}

test "nothing else is a number" {
  answer = each("", "+", "-", "soon", "1.5", "1,5", ",", "17,", "+-4", "--4", "+ 4", "4+", "１７")
  expect parse(answer) is none
}

fn spelled(style: Style, value: Int) -> Text {
  var out = List<u8>()
  style.write(value, edit out)
  out.utf8_lossy()
}

fn survey_of(texts: [Str]) -> Survey {
  var survey = Survey.new()
  for text in texts { survey.add(read(text) else panic("a number")) }
  survey
}

fn common_style(texts: [Str]) -> Style { survey_of(texts).style() }

test "a number is spelled as it was read" {
  text =
    each("0", "7", "007", "0.0", "12.50", "00.001", "999999999999999999", "0.00000000000000001")
  numeral = try read(text)
  expect spelled(numeral.style, numeral.value) == text
}

expect read("1000000000000000000") is none
expect end_of("a12.5.3", 1) == 5 and end_of("12.", 0) == 2 and end_of("12.x", 0) == 2

test "a style pads, and drops the zeros that it may" {
  expect spelled(Style { places: 2 }, 1500) == "15"
  expect spelled(Style { places: 2, min_places: 1 }, 1500) == "15.0"
  expect spelled(Style { places: 2, min_places: 1, width: 3 }, -5) == "-000.05"
  expect spelled(Style {}, Int.min_value()) == "-9223372036854775808"
}

test "a survey finds the style that the planner used" {
  expect common_style(["12.5", "15", "17.25"]) == Style { places: 2 }
  expect common_style(["12.5", "15.0", "17.25"]) == Style { places: 2, min_places: 1 }
  expect common_style(["12.50", "15", "17.25"]) == Style { places: 2, min_places: 2 }
  expect common_style(["098", "099", "100"]) == Style { width: 3 }
}

test "a survey goes by most of the numbers" {
  expect common_style(["5", "7.5", "010", "12.50", "15"]) == Style { places: 1 }
  expect common_style(["05.0", "07.5", "9", "12.5"]) == Style { places: 1, min_places: 1, width: 2 }
}

test "places are mixed if no style suits them all, or if each kind comes in stretches" {
  expect survey_of(["6", "12", "11.7", "13.0"]).has_mixed_places()
  expect survey_of(["6", "12", "0.5", "2.5"]).has_mixed_places()
  expect not survey_of(["0", "7.5", "15", "22.5"]).has_mixed_places()
  expect not survey_of(["120", "120", "120.5", "120", "120"]).has_mixed_places()
  expect not survey_of(["11.7", "13.0"]).has_mixed_places()
}

test "a number only takes a style that keeps its spelling" {
  fifteen = try read("15")
  expect fifteen.in_style(Style { places: 2 }) == 1500
  expect fifteen.in_style(Style { places: 2, min_places: 1 }) is none
  expect fifteen.in_style(Style { width: 3 }) is none
  expect fifteen.in_style(Style { places: 18 }) is none
}

test "the same labels in any order are the same series" {
  for text in ["a=1,b=2,c=3", "c=3,a=1,b=2", "b=2,c=\"3\",a=1"] {
    expect parse(text) == parse("c=3,b=2,a=1")
    expect parse(text).text() == "a=1,b=2,c=3"
  }
}

test "different labels are different series" {
  expect parse("a=1,b=2") != parse("a=2,b=1")
  expect parse("a=1,b=2") != parse(`a="1,b=2"`)
  expect parse("a=1") != parse("A=1")
}

test "a value is quoted only if it has to be" {
  for text in ["path=/a/b?c=d", "city=Zürich", `rack="row 4, left"`, `say="\"a\\b\""`] {
    expect parse(text).text() == text
  }

  expect parse(`say="\"a\\b\""`).value_of("say") == `"a\b"`
  expect parse("a=1").value_of("b") == ""
}

test "any value reads back as it was written" (value: Text) {
  text = (try Labels.of([Label { name: "b", value }, Label { name: "a", value: "1" }])).text()
  if value.is_empty() {
    expect parse(text) fails :empty_value
  } else if value.char_list().any(c => Int(c) < 32 or 127 <= Int(c) < 160) {
    expect parse(text) fails :control
  } else {
    expect parse(text).sorted == [Label { name: "a", value: "1" }, Label { name: "b", value }]
  }
}

test "any text is refused, or reads as labels that print the same way again" (text: Text) {
  labels = parse("a={text}") catch _ { return }
  expect parse(labels.text()) == labels
}

test "each mistake is named" {
  for text in ["", "=1", "1a=1", "a=1,", "a=1, b=2"] { expect parse(text) fails :bad_name }
  for text in ["a", "a-b=1"] { expect parse(text) fails :no_equals }
  for text in ["a=", `a=""`, "a=,b=1"] { expect parse(text) fails :empty_value }
  for text in ["a=b c", `a=b"c"`, `a="b"c`, `a=b\c`] { expect parse(text) fails :needs_quotes }
  expect parse(`a="b`) fails :unclosed_quote
  expect parse(`a="b\n"`) fails :bad_escape
  expect parse("a=b\tc") fails :control
  for text in ["a=1,b=2,a=3", "a=1,a=1"] { expect parse(text) fails :repeated_name }
}

test "a list of names may be empty, but has no bad or repeated name" {
  expect parse_names("") == [] and parse_names("b,a,B") == ["b", "a", "B"]
  for text in [",", "a,", ",a", "a,,b", "a, b", " ", "1a", "a=1", "*"] {
    expect parse_names(text) fails :bad_name
  }

  expect parse_names("a,b,a") fails :repeated_name
}

test "a line can't add another, or rub one out" {
  expect text_of(["a\n! 9. b", "", "\u{1b}[2Kc\r"]) == "a\u{fffd}! 9. b\n\n\u{fffd}[2Kc\u{fffd}\n"
  expect text_of(["a\u{2028}b\u{202e}c"]) == "a\u{fffd}b\u{fffd}c\n"
}

test "other text is left alone" { expect text_of(["Zoë: 3 µV·s"]) == "Zoë: 3 µV·s\n" }

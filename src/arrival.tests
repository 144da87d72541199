test "a condition that reads a variable is told why the stop has none" {
  condition = conditions.parse("met")
  too_long = Flaw.too_long
  garbled = Flaw.bad_message("NaN isn't JSON")
  expect Scope.missing(:not_sent).meets(condition) fails Problem {
    message: "the game sent no variables",
  }

  expect Scope.missing(:not_carried(too_long)).meets(condition) fails Problem {
    message: "the variables couldn't be carried: the line was too long",
  }

  expect Scope.missing(:not_carried(garbled)).meets(condition) fails Problem {
    message: "the variables couldn't be carried: NaN isn't JSON",
  }
}

fn fields() -> List<Field> {
  [Field.number("age", 18, 99), Field.category("plan", ["a", "b"])]
}

test "a range includes both of its ends" {
  age = each(17..=100)
  expect whole(fields()).has([:number(age), :category("a")]) == (age != 17 and age != 100)
}

test "fields that are empty or ambiguous are refused" {
  check_fields(fields() + [Field.number("fixed", 3, 3)])
  expect check_fields(fields() + [Field.number("age", 0, 1)]) fails :repeated_name("age")
  expect check_fields([Field.number("age", 1, 0)]) fails :no_values("age")
  expect check_fields([Field.category("plan", [])]) fails :no_values("plan")
  expect check_fields([Field.category("plan", ["a", "b", "a"])]) fails :repeated_value("plan", "a")
}

test "an input that doesn't fit the fields is refused" {
  check_input(fields(), [:number(18), :category("b")])
  expect check_input(fields(), [:number(18)]) fails :wrong_size(2, 1)
  expect check_input(fields(), [:number(17), :category("a")]) fails :not_allowed("age", :number(17))
  expect check_input(fields(), [:number(18), :number(0)]) fails :not_allowed("plan", :number(0))
  expect check_input(fields(), [:number(18), :category("A")]) fails :not_allowed("plan", _)
}

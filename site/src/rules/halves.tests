expect parse("24") == 48
expect parse(" 24.0 ") == 48
expect parse(each("24.5", "24.50", "24½", "24 ½", "24 1/2")) == 49
expect parse("1") == 2
expect parse("1000") == 2000

expect parse(each("", "  ")) fails CountError.blank

expect parse(
  each("24.25", "24.05", "-3", "+3", "1e2", "2 4", "241/2", "x")
) fails CountError.unreadable

expect parse(each("0", "0.5", "½")) fails CountError.too_few
expect parse(each("1000.5", "1001", "99999999999999999999999")) fails CountError.too_many

expect [0, 1, 2, 49].map(show) == ["0", "½", "1", "24½"]
expect [0, 1, 2, 3].map(with_unit) == ["0 meshes", "½ mesh", "1 mesh", "1½ meshes"]

test "every count reads back as it's shown" {
  for count in 2..=2000 { expect parse(show(count)) == count }
}

import ../helpers { color }

expect read_name("  --page  bg ") == "page-bg"
expect read_name("grün_2") == "grün_2"
expect read_name(each("", "--", "a;b", "a)", `a\`, "a/*")) is none

expect suggest_name(color("#fff"), none) == "white"
expect suggest_name(color("#fdfdfd"), none) == "gray-25"
expect suggest_name(color("#777"), none) == "gray-500"
expect suggest_name(color("#6c757d"), none) == "blue-gray-500"
expect suggest_name(color("navy"), none) == "blue-850"
expect suggest_name(color("red"), "error") == "error-450"
expect suggest_name(color("#0003"), none) == "black-a20"

test "a name that's taken gets a number" {
  wishes = ["#111", "#222", "#333"].map(text => Wish { color: color(text), name: "ink" })
  expect grant(wishes, Set.of(["ink-2"])).values() == ["ink", "ink-3", "ink-4"]
}

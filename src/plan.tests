fn parse_steps(steps: Str) -> List<Step> { parse(`{"steps": [` + steps + "]}").steps }

test "a step has a command, and may have inputs and outputs" {
  expect parse_steps("") == []
  expect parse_steps(`{"name": "a", "command": "true"}`) == [Step { name: "a", command: "true" }]
  expect parse_steps(`{"name": "a", "command": "cc", "inputs": ["../a.c"], "outputs": ["o/a.o"]}`)
    == [Step { name: "a", command: "cc", inputs: ["../a.c"], outputs: ["o/a.o"] }]
}

test "a misspelled field is refused, since its files would go unwatched" {
  expect parse_steps(`{"name": "a", "command": "cc", "input": ["a.c"]}`) fails json.Error { .. }
}

test "two steps can't share a name" {
  expect parse_steps(
    `{"name": "a", "command": "x"}, {"name": "a", "command": "y"}`
  ) fails RepeatedName { name: "a" }
}

test "an output is a file inside the project" {
  output = json.quote(each("", ".", "out/", "/dev/null", "../a", "out/../../a"))
  expect parse_steps(
    `{"name": "a", "command": "x", "outputs": [` + output + "]}"
  ) fails json.Error { path: "steps[0].outputs[0]", .. }
}

test "a build file may have default targets, but not an empty list of them" {
  expect parse(`{"steps": []}`).default is none
  expect parse(`{"default": null, "steps": []}`).default is none
  expect parse(`{"default": ["bin", "lint"], "steps": []}`).default == ["bin", "lint"]
  expect parse(`{"default": [], "steps": []}`) fails json.Error { path: "default", .. }
}

fn parse_timeout(value: Str) -> Timeout? {
  parse_steps(`{"name": "a", "command": "x", "timeout": ` + value + "}")[0].timeout
}

test "a timeout is a whole number of seconds from 1 to 86400, or null" {
  expect parse_timeout("1") == 1 and parse_timeout("86400") == 86_400
  expect parse_timeout("null") is none
  wrong = each("0", "-1", "86401", "1.5", "99999999999999999999", `"30"`, "true", "[30]")
  expect parse_timeout(wrong) fails json.Error { path: "steps[0].timeout", .. }
}

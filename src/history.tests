fn action_of(fields: Str) -> Action { Event.parse(`{"date":"2027-01-09",` + fields + "}").action }

test "each kind of event is read" {
  expect action_of(`"type":"link","set":"a","team":"red","observations":["x","y"]`)
    == :link(Link { set: "a", team: "red", observations: ["x", "y"] })
  expect action_of(`"type":"link","set":"a","team":"red","observations":["x"],"program":"small"`)
    == :link(Link { set: "a", team: "red", observations: ["x"], program: "small" })
  expect action_of(`"type":"delivery","observation":"x"`)
    == :delivery(Delivery { observation: "x", attempt: 1 })
  expect action_of(`"type":"failure","observation":"x","attempt":2,"cause":"guide_star"`)
    == :failure(FailureReport { observation: "x", attempt: 2, cause: "guide_star" })
  expect action_of(`"type":"request_repeat","set":"a","observation":"x"`)
    == :request_repeat(Repeat { set: "a", observation: "x" })
  expect action_of(`"type":"waive_repeat","set":"a","observation":"x"`)
    == :waive_repeat(Repeat { set: "a", observation: "x" })
  expect action_of(`"type":"waive_access","set":"a"`) == :waive_access(AccessWaiver { set: "a" })
  expect action_of(`"type":"extend_access","set":"a","days":1`)
    == :extend_access(Extension { set: "a", days: 1 })
  expect action_of(`"type":"correct_cause","observation":"x","cause":"guide_star"`)
    == :correct_cause(FailureReport { observation: "x", attempt: 1, cause: "guide_star" })
}

test "a malformed event is refused" {
  fields = each(
    `"type":"delivery","observation":"x","atempt":2`,
    `"type":"delivery","observation":"x","attempt":0`,
    `"type":"delivery","observation":""`,
    `"type":"link","set":"a","team":"red","observations":[]`,
    `"type":"link","set":"a","team":"red","observations":["x"],"program":""`,
    `"type":"waive_access","set":"a","observation":"x"`,
    `"type":"failure","observation":"x"`,
    `"type":"extend_access","set":"a"`,
    `"type":"extend_access","set":"a","days":0`,
    `"type":"extend_access","set":"a","days":-1`,
    `"type":"extend_access","set":"a","days":1.5`,
    `"type":"correct_cause","observation":"x"`,
    `"type":"eclipse"`,
  )

  expect action_of(fields) fails json.Error { .. }
}

test "an event needs a real date" {
  expect Event.parse(`{"date":"2027-02-29","type":"waive_access","set":"a"}`) fails json.Error {
    ..,
  }

  expect Event.parse(`{"type":"waive_access","set":"a"}`) fails json.Error { .. }
}

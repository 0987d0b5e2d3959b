const sample = """
  \{"exclusive_days": 365, "outer_limit_days": 730, "request_days": 90, "shared_release": "latest",
   "earns_repeat": \{"guide_star": true, "wrong_target": false}}
  """

fn complaint(source: Str) -> Text {
  _ = Policy.parse(source) catch e { return "{e}" }
  "accepted"
}

test "only the causes that the policy marks earn a repeat" {
  policy = Policy.parse(sample)
  expect policy.qualifies("guide_star")
  expect not policy.qualifies("wrong_target") and not policy.qualifies("unlisted")
}

test "a policy that makes no sense is refused" {
  expect complaint(sample.replace("730", "365")) == "accepted"
  expect complaint(sample.replace("730", "364")).contains("can't be less than exclusive_days")
  expect complaint(sample.replace("90", "-1")).contains("request_days")
  expect complaint(sample.replace("latest", "last")).contains("shared_release")
  expect complaint(sample.replace("request_days", "request_dais")).contains("request_da")
  expect complaint(sample.replace("wrong_target", " ")).contains("blank")
  expect complaint(sample.replace("wrong_target", "guide_star")).contains("appears twice")
}

fn with_fields(fields: Str) -> Text { sample.replace("}}", "}, {fields}}") }

test "a program's period is from 0 to the outer limit" {
  expect Policy.parse(sample).programs.is_empty()
  expect Policy.parse(with_fields(`"programs": {"survey": 0, "large": 730}`)).programs
    == Map.of_pairs([("survey", 0), ("large", 730)])
  expect complaint(with_fields(`"programs": {"survey": 0, "large": 731}`))
    .contains("can't be more than outer_limit_days")

  wrong = each(
    `{"a": -1}`,
    `{"a": 1.5}`,
    `{"a": "1"}`,
    `{"a": null}`,
    `{" ": 1}`,
    `{"a": 1, "a": 2}`,
    "[]",
    "null",
  )
  expect complaint(with_fields(`"programs": ` + wrong)).contains("programs")
}

test "the policy allows no extension unless it says so" {
  expect Policy.parse(sample).extension_days == 0
  expect Policy.parse(with_fields(`"extension_days": 1000`)).extension_days == 1000
  expect complaint(with_fields(`"extension_days": ` + each("-1", "1.5", "null")))
    .contains("extension_days")
}

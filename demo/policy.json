{
  "exclusive_days": 365,
  "outer_limit_days": 730,
  "request_days": 90,
  "shared_release": "latest",
  "earns_repeat": { "guide_star": true, "safe_mode": true, "wrong_target": false },
  "programs": { "survey": 0, "small": 180 },
  "extension_days": 180
}

{
  "refund_limits": {"days": 14, "minutes": 120},
  "catalog": [
    {"type": "game", "id": "harbor"},
    {"type": "add_on", "id": "harbor-storms", "base": "harbor"},
    {"type": "game", "id": "kiln"},
    {"type": "game", "id": "moth"},
    {"type": "add_on", "id": "moth-lanterns", "base": "moth"},
    {"type": "game", "id": "orbit"},
    {"type": "bundle", "id": "winter-bundle", "titles": ["harbor", "kiln"]},
    {"type": "bundle", "id": "monthly-pass", "titles": ["kiln", "orbit"]}
  ]
}

{
  "window_days": 30,
  "category_window_days": {"electronics": 14},
  "grace_days": 10,
  "outcomes": {"new": "accept", "worn": {"refund_percent": 70}, "broken": "send_back"}
}

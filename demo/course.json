{
  "ladder": {"interval_days": [1, 2, 5, 14], "fade_days": 7},
  "mastery": {"level": 2, "percent": 80},
  "booking": {
    "topics": ["signs", "right of way"],
    "optional_topics": ["towing"],
    "mock_run": 2,
    "mock_pass_percent": 86,
    "mock_valid_days": 30
  },
  "questions": [
    {"id": "stop-sign", "topic": "signs", "answer": "A"},
    {"id": "town-limit", "topic": "signs", "answer": "C",
      "changes": [{"on": "2027-01-06", "answer": "B"}]},
    {"id": "old-ford-sign", "topic": "signs", "answer": "D", "retired_on": "2027-01-02"},
    {"id": "roundabout", "topic": "right of way", "answer": "B"},
    {"id": "crossing", "topic": "right of way", "answer": "D"},
    {"id": "trailer-load", "topic": "towing", "answer": "A"}
  ]
}

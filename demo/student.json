{
  "answers": [
    {"on": "2027-01-01", "question": "stop-sign", "choice": "A"},
    {"on": "2027-01-01", "question": "town-limit", "choice": "C"},
    {"on": "2027-01-01", "question": "old-ford-sign", "choice": "A"},
    {"on": "2027-01-01", "question": "roundabout", "choice": "B"},
    {"on": "2027-01-01", "question": "crossing", "choice": "A"},
    {"on": "2027-01-02", "question": "crossing", "choice": "D"},
    {"on": "2027-01-02", "question": "trailer-load", "choice": "A"},
    {"on": "2027-01-03", "question": "stop-sign", "choice": "A"},
    {"on": "2027-01-03", "question": "town-limit", "choice": "C"},
    {"on": "2027-01-03", "question": "roundabout", "choice": "B"},
    {"on": "2027-01-04", "question": "crossing", "choice": "D"},
    {"on": "2027-01-08", "question": "town-limit", "choice": "B"},
    {"on": "2027-01-10", "question": "town-limit", "choice": "B"}
  ],
  "mocks": [
    {"on": "2027-01-03", "score": 39, "out_of": 50},
    {"on": "2027-01-06", "score": 44, "out_of": 50},
    {"on": "2027-01-10", "score": 47, "out_of": 50}
  ]
}

{
  "students": {
    "ann": {"passed": ["algebra"]},
    "bo": {"passed": ["algebra"]},
    "cy": {"passed": []},
    "di": {"passed": []}
  },
  "classes": {
    "calculus": {"seats": 1, "meets": "Mon 9", "needs": ["algebra"]},
    "drama": {"seats": 2, "meets": "Mon 9", "needs": []},
    "pottery": {"seats": 1, "meets": "Tue 14", "needs": []}
  },
  "rosters": {"pottery": ["ann"], "drama": ["bo"]}
}

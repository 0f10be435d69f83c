{
  "id": "jomar",
  "name": "Jomar",
  "language": "Tagalog",
  "learner": {
    "progress": {
      "records": [
        [
          {"thing": "pipe"},
          {
            "credits": 4,
            "misses": 1,
            "streak": 3,
            "review": {"taken_for": {"thing": "bucket"}, "shows_hint": false}
          }
        ],
        [{"thing": "bucket"}, {"credits": 2, "misses": 0, "streak": 2}]
      ]
    },
    "round": {
      "exercise": {
        "instruction": {"says_put": false, "thing": "bucket", "says_the": false},
        "scene": {
          "stock": [{"thing": "bucket", "scale": "lesser"}, {"thing": "pipe", "scale": "lesser"}],
          "landmarks": []
        },
        "focus": {"thing": "bucket"}
      },
      "purpose": "practice",
      "arrangement": [],
      "explained": [],
      "missed": [],
      "mistakes": [],
      "is_done": false,
      "earned": []
    },
    "scene_number": 11
  }
}

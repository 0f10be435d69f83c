{
  "id": "jomar",
  "name": "Jomar",
  "language": "Tagalog",
  "learner": {
    "progress": {
      "records": [
        [{"thing": "pipe"}, {"credits": 7, "misses": 0, "streak": 7, "ear_credits": 4}],
        [{"thing": "bucket"}, {"credits": 6, "misses": 0, "streak": 6, "ear_credits": 3}],
        [{"number": "one"}, {"credits": 6, "misses": 0, "streak": 6, "ear_credits": 3}],
        [{"number": "two"}, {"credits": 4, "misses": 0, "streak": 4, "ear_credits": 1}],
        [{"landmark": "mixer"}, {"credits": 6, "misses": 0, "streak": 6, "ear_credits": 3}],
        ["the", {"credits": 0, "misses": 0, "streak": 0, "ear_credits": 0}],
        [{"relation": "behind"}, {"credits": 3, "misses": 0, "streak": 3, "ear_credits": 0}],
        ["put", {"credits": 0, "misses": 0, "streak": 0, "ear_credits": 0}],
        [{"size": "short"}, {"credits": 1, "misses": 0, "streak": 1, "ear_credits": 0}],
        [{"landmark": "truck"}, {"credits": 1, "misses": 0, "streak": 1, "ear_credits": 0}],
        [{"relation": "in_front_of"}, {"credits": 1, "misses": 0, "streak": 1, "ear_credits": 0}],
        [{"size": "long"}, {"credits": 0, "misses": 0, "streak": 0, "ear_credits": 0}],
        [{"thing": "plank"}, {"credits": 0, "misses": 0, "streak": 0, "ear_credits": 0}]
      ]
    },
    "round": {
      "exercise": {
        "instruction": {
          "says_put": true,
          "number": "two",
          "size": "long",
          "thing": "plank",
          "relation": "in_front_of",
          "says_the": true,
          "landmark": "truck"
        },
        "scene": {
          "stock": [
            {"thing": "plank", "scale": "greater"},
            {"thing": "plank", "scale": "lesser"},
            {"thing": "pipe", "scale": "greater"},
            {"thing": "pipe", "scale": "lesser"}
          ],
          "landmarks": ["mixer", "truck"]
        },
        "focus": {"thing": "plank"}
      },
      "purpose": "new_word",
      "arrangement": [
        {"piece": {"thing": "plank", "scale": "greater"}, "spot": {"by": ["truck", "front"]}},
        {"piece": {"thing": "plank", "scale": "greater"}, "spot": {"by": ["truck", "front"]}}
      ],
      "explained": [{"thing": "plank"}],
      "missed": [],
      "mistakes": [],
      "is_done": false,
      "earned": [],
      "blanks": [{"number": "two"}],
      "is_spoken": true,
      "earned_by_ear": []
    },
    "scene_number": 16,
    "is_listening": true
  }
}

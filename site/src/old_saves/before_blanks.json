{
  "id": "jomar",
  "name": "Jomar",
  "language": "Tagalog",
  "learner": {
    "progress": {
      "records": [
        [{"thing": "pipe"}, {"credits": 9, "misses": 0, "streak": 9}],
        [{"thing": "bucket"}, {"credits": 8, "misses": 0, "streak": 8}],
        [{"number": "one"}, {"credits": 15, "misses": 0, "streak": 15}],
        [{"number": "two"}, {"credits": 11, "misses": 0, "streak": 11}],
        [{"landmark": "mixer"}, {"credits": 10, "misses": 0, "streak": 10}],
        ["the", {"credits": 0, "misses": 0, "streak": 0}],
        [{"relation": "behind"}, {"credits": 10, "misses": 0, "streak": 10}],
        ["put", {"credits": 0, "misses": 0, "streak": 0}],
        [{"size": "short"}, {"credits": 7, "misses": 0, "streak": 7}],
        [{"landmark": "truck"}, {"credits": 9, "misses": 0, "streak": 9}],
        [{"relation": "in_front_of"}, {"credits": 4, "misses": 0, "streak": 4}],
        [{"size": "long"}, {"credits": 9, "misses": 0, "streak": 9}],
        [{"thing": "plank"}, {"credits": 5, "misses": 0, "streak": 5}],
        [{"number": "three"}, {"credits": 4, "misses": 0, "streak": 4}],
        [{"relation": "next_to"}, {"credits": 5, "misses": 0, "streak": 5}],
        [{"thing": "brick"}, {"credits": 4, "misses": 0, "streak": 4}],
        [{"size": "big"}, {"credits": 5, "misses": 0, "streak": 5}],
        [{"size": "small"}, {"credits": 5, "misses": 0, "streak": 5}],
        [{"relation": "on"}, {"credits": 9, "misses": 0, "streak": 9}],
        [{"landmark": "bench"}, {"credits": 8, "misses": 0, "streak": 8}],
        [{"relation": "under"}, {"credits": 4, "misses": 0, "streak": 4}],
        [{"thing": "cone"}, {"credits": 3, "misses": 0, "streak": 3}],
        [{"number": "four"}, {"credits": 3, "misses": 0, "streak": 3}],
        [{"thing": "ladder"}, {"credits": 3, "misses": 0, "streak": 3}],
        [{"landmark": "scaffold"}, {"credits": 5, "misses": 0, "streak": 5}],
        [{"thing": "bag"}, {"credits": 3, "misses": 0, "streak": 3}],
        [{"number": "five"}, {"credits": 5, "misses": 0, "streak": 5}],
        [{"thing": "chain"}, {"credits": 3, "misses": 0, "streak": 3}],
        [{"landmark": "cabin"}, {"credits": 3, "misses": 0, "streak": 3}]
      ]
    },
    "round": {
      "exercise": {
        "instruction": {
          "says_put": true,
          "number": "four",
          "size": "big",
          "thing": "cone",
          "relation": "on",
          "says_the": true,
          "landmark": "truck"
        },
        "scene": {
          "stock": [
            {
              "thing": "bucket",
              "scale": "greater"
            },
            {
              "thing": "bucket",
              "scale": "lesser"
            },
            {
              "thing": "cone",
              "scale": "greater"
            },
            {
              "thing": "cone",
              "scale": "lesser"
            }
          ],
          "landmarks": [
            "bench",
            "truck"
          ]
        },
        "focus": {
          "thing": "cone"
        }
      },
      "purpose": "practice",
      "arrangement": [
        {
          "piece": {
            "thing": "cone",
            "scale": "greater"
          },
          "spot": {
            "by": [
              "truck",
              "top"
            ]
          }
        }
      ],
      "explained": [],
      "missed": [],
      "mistakes": [],
      "is_done": false,
      "earned": []
    },
    "scene_number": 47
  }
}

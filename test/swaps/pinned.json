{
  "outline": [[0, 0], [3, 0], [3, 2], [0, 2]],
  "fit_areas": true,
  "bubbles": [
    {"name": "b0", "area": 1, "center": [0.5, 0.9], "pinned": true},
    {"name": "b1", "area": 3, "center": [1.4, 0.8]},
    {"name": "b2", "area": 1, "center": [1.5, 1.9]},
    {"name": "b3", "area": 10, "center": [2.1, 1.8]},
    {"name": "b4", "area": 2, "center": [2.0, 1.8]},
    {"name": "b5", "area": 30, "center": [0.6, 1.1]},
    {"name": "b6", "area": 3, "center": [1.4, 1.0]},
    {"name": "b7", "area": 1, "center": [1.0, 0.8]},
    {"name": "b8", "area": 1, "center": [1.6, 1.6]},
    {"name": "b9", "area": 1, "center": [1.5, 1.4]},
    {"name": "b10", "area": 2, "center": [0.7, 1.6]},
    {"name": "b11", "area": 1, "center": [0.3, 1.0]},
    {"name": "b12", "area": 10, "center": [1.7, 0.2]},
    {"name": "b13", "area": 2, "center": [0.9, 0.8]},
    {"name": "b14", "area": 1, "center": [0.4, 0.8]},
    {"name": "b15", "area": 2, "center": [0.8, 0.1]},
    {"name": "b16", "area": 3, "center": [1.7, 1.7]},
    {"name": "b17", "area": 30, "center": [1.7, 0.9]},
    {"name": "b18", "area": 2, "center": [1.0, 1.3]},
    {"name": "b19", "area": 10, "center": [2.0, 0.5]},
    {"name": "b20", "area": 3, "center": [1.6, 1.6]},
    {"name": "b21", "area": 1, "center": [0.2, 1.2]},
    {"name": "b22", "area": 3, "center": [1.4, 0.5]},
    {"name": "b23", "area": 30, "center": [1.7, 1.6]},
    {"name": "b24", "area": 1, "center": [1.1, 1.1]},
    {"name": "b25", "area": 1, "center": [1.4, 1.2]},
    {"name": "b26", "area": 1, "center": [1.4, 1.1]},
    {"name": "b27", "area": 1, "center": [2.5, 0.1]},
    {"name": "b28", "area": 3, "center": [2.2, 1.4]},
    {"name": "b29", "area": 1, "center": [0.7, 1.2]}
  ]
}

{
  "outline": [[0, 0], [3, 0], [3, 2], [0, 2]],
  "fit_areas": true,
  "bubbles": [
    {"name": "b0", "area": 1, "center": [1.2, 0.7]},
    {"name": "b1", "area": 2, "center": [1.2, 0.5]},
    {"name": "b2", "area": 3, "center": [2.1, 0.8]},
    {"name": "b3", "area": 2, "center": [0.3, 0.3]},
    {"name": "b4", "area": 10, "center": [2.3, 1.2]},
    {"name": "b5", "area": 2, "center": [2.5, 1.6]},
    {"name": "b6", "area": 3, "center": [2.7, 0.4]},
    {"name": "b7", "area": 2, "center": [2.7, 1.3]},
    {"name": "b8", "area": 10, "center": [1.6, 0.9]},
    {"name": "b9", "area": 30, "center": [2.9, 1.4]},
    {"name": "b10", "area": 1, "center": [0.2, 1.4]},
    {"name": "b11", "area": 3, "center": [0.7, 0.9]},
    {"name": "b12", "area": 2, "center": [2.4, 1.9]},
    {"name": "b13", "area": 2, "center": [0.2, 1.9]},
    {"name": "b14", "area": 10, "center": [0.4, 1.1]},
    {"name": "b15", "area": 10, "center": [0.4, 1.8]},
    {"name": "b16", "area": 30, "center": [1.8, 0.4]},
    {"name": "b17", "area": 10, "center": [2.5, 0.4]},
    {"name": "b18", "area": 2, "center": [2.0, 0.1]},
    {"name": "b19", "area": 2, "center": [2.4, 0.3]},
    {"name": "b20", "area": 10, "center": [1.8, 0.6]},
    {"name": "b21", "area": 1, "center": [1.6, 1.6]},
    {"name": "b22", "area": 2, "center": [1.1, 1.5]},
    {"name": "b23", "area": 2, "center": [2.8, 0.7]},
    {"name": "b24", "area": 2, "center": [1.6, 1.2]},
    {"name": "b25", "area": 30, "center": [2.2, 1.3]},
    {"name": "b26", "area": 1, "center": [1.0, 0.6]},
    {"name": "b27", "area": 1, "center": [1.7, 1.1]},
    {"name": "b28", "area": 10, "center": [0.2, 1.0]},
    {"name": "b29", "area": 10, "center": [1.9, 0.4]}
  ]
}

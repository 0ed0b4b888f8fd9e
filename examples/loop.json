{
  "outline": [[0, 0], [300, 0], [300, 200], [0, 200]],
  "fit_areas": true,
  "frames": 24,
  "loop": true,
  "bubbles": [
    {"name": "hero", "area": 2, "center": [150, 90], "pinned": true,
     "keys": [{"frame": 12, "area": 3, "center": [160, 100]}]},
    {"name": "left", "area": 4, "center": [50, 100]},
    {"name": "right", "area": 4, "center": [250, 100]},
    {"name": "above", "area": 1, "center": [150, 20]},
    {"name": "below", "area": 2, "center": [150, 170]}
  ]
}

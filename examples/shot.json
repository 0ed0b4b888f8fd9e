{
  "outline": [[0, 0], [200, 0], [200, 200], [0, 200]],
  "fit_areas": true,
  "frames": 6,
  "bubbles": [
    {"name": "a", "area": 2, "center": [50, 30]},
    {"name": "b", "area": 2, "center": [150, 30]},
    {"name": "c", "area": 6, "center": [100, 130], "keys": [{"frame": 6, "area": 60}]}
  ]
}

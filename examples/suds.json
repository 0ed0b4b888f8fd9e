{
  "outline": [[60, 0], [540, 0], [600, 60], [600, 340], [540, 400], [60, 400], [0, 340], [0, 60]],
  "fit_areas": true,
  "bubbles": [
    {"name": "hero", "area": 30, "center": [250, 195], "pinned": true},
    {"name": "sidekick", "area": 6, "center": [395, 215], "pinned": true},
    {"name": "a", "area": 16, "center": [75, 80]},
    {"name": "b", "area": 9, "center": [200, 45]},
    {"name": "c", "area": 13, "center": [330, 55]},
    {"name": "d", "area": 24, "center": [490, 90]},
    {"name": "e", "area": 10, "center": [55, 210]},
    {"name": "f", "area": 3, "center": [135, 165]},
    {"name": "g", "area": 2, "center": [365, 140]},
    {"name": "h", "area": 14, "center": [520, 230]},
    {"name": "i", "area": 18, "center": [100, 330]},
    {"name": "j", "area": 1.5, "center": [150, 250]},
    {"name": "k", "area": 11, "center": [240, 350]},
    {"name": "l", "area": 2.5, "center": [335, 285]},
    {"name": "m", "area": 15, "center": [390, 345]},
    {"name": "n", "area": 8, "center": [530, 345]},
    {"name": "o", "area": 1, "center": [465, 295]}
  ]
}

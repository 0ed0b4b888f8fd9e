{
  "outline": [[0.0, 0.0], [3.0, 0.0], [3.0, 3.0], [1.6, 3.0], [1.6, 1.0], [1.4, 1.0], [1.4, 3.0], [0.0, 3.0]],
  "fit_areas": true,
  "tolerance": 1e-08,
  "bubbles": [
    {"name": "b0", "area": 1.0, "center": [2.66051101685319, 1.6496184742440727]},
    {"name": "b1", "area": 1.0, "center": [2.147706911727672, 0.2735785273333602]},
    {"name": "b2", "area": 1.0, "center": [0.43404988761060936, 2.546470082888329]},
    {"name": "b3", "area": 1.0, "center": [0.7534387150976731, 1.9323964349361837]},
    {"name": "b4", "area": 1.0, "center": [2.581756402980742, 1.8576873163523406]},
    {"name": "b5", "area": 1.0, "center": [2.2066512757461654, 1.3833568419528413]}
  ]
}

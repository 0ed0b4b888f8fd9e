{
  "outline": [[0.0, 0.0], [3.0, 0.0], [3.0, 3.0], [1.501, 3.0], [1.501, 1.0], [1.499, 1.0], [1.499, 3.0], [0.0, 3.0]],
  "fit_areas": true,
  "tolerance": 0.001,
  "bubbles": [
    {"name": "b0", "area": 22.81974352402225, "center": [2.9332106301106586, 1.2668270717000811], "pinned": true},
    {"name": "b1", "area": 38812.35860137557, "center": [0.05226089034242953, 2.8185197333006307], "pinned": true},
    {"name": "b2", "area": 813.1860637717143, "center": [0.4940176438518926, 0.7185534033947536], "pinned": true}
  ]
}

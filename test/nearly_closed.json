{
  "outline": [
    [70.92808326843569, 70.49260247618791],
    [47.0, 88.3], [18.9, 98.2], [-10.9, 99.4], [-39.7, 91.8], [-65.0, 76.0],
    [-84.5, 53.5], [-96.5, 26.2], [-99.9, -3.4], [-94.5, -32.7], [-80.6, -59.1],
    [-59.6, -80.3], [-33.3, -94.3], [-4.0, -99.9], [25.6, -96.7], [52.9, -84.8],
    [75.6, -65.5], [91.5, -40.3], [99.3, -11.5], [98.3, 18.3], [88.6, 46.5],
    [70.92808326843569, 70.4926024761879]
  ],
  "fit_areas": true,
  "bubbles": [
    {"name": "b0", "area": 1.04, "center": [-62, 58]},
    {"name": "b1", "area": 1.41, "center": [16, -71]},
    {"name": "b2", "area": 1.75, "center": [27, -96]},
    {"name": "b3", "area": 1.1, "center": [-56, 77]},
    {"name": "b4", "area": 1.17, "center": [3, -57]}
  ]
}

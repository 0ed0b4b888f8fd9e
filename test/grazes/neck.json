{
  "outline": [[0.0, 0.0], [1.0, 0.0], [1.2, 0.45], [1.4, 0.0], [2.4, 0.0], [2.4, 1.0], [1.4, 1.0], [1.2, 0.55], [1.0, 1.0], [0.0, 1.0]],
  "fit_areas": true,
  "tolerance": 0.001,
  "bubbles": [
    {"name": "b0", "area": 1.2271155907355638, "center": [1.4752946399629154, 0.6710830959504395]},
    {"name": "b1", "area": 4.334399323074537, "center": [0.3215947674639601, 0.07246993719048067]},
    {"name": "b2", "area": 8.63875875130908, "center": [2.1096309488072036, 0.10233471648609971]},
    {"name": "b3", "area": 13.836147787846711, "center": [1.087729128216794, 0.716414415955867]},
    {"name": "b4", "area": 4.074616297941281, "center": [1.6262434685189544, 0.8581601407624757]},
    {"name": "b5", "area": 18.585162159070542, "center": [0.30543857458541757, 0.9062468775210766]},
    {"name": "b6", "area": 4.5081639287102515, "center": [0.20754067935160903, 0.6245480404328849]},
    {"name": "b7", "area": 11.315070149335334, "center": [1.0543986019264744, 0.33223203861132333]}
  ]
}

{
  "title": "Rear extension at 14 Acacia Road, Reading",
  "latitude": 51.45,
  "longitude": -0.97,
  "north": 290,
  "dates": ["2027-03-21", "2027-06-21"],
  "sun_hours": 2,
  "lowest_sun": 10,
  "threshold": { "percent_of_garden": 50, "percent_of_former": 80 },
  "buildings": [
    { "name": "No. 12", "footprint": [[0, 0], [6, 0], [6, 8], [0, 8]], "eaves": 5.2, "ridge": 8.2 },
    { "name": "No. 14", "footprint": [[6, 0], [12, 0], [12, 8], [6, 8]], "eaves": 5.2, "ridge": 8.2 },
    { "name": "No. 16", "footprint": [[13.5, 0], [20, 0], [20, 8], [13.5, 8]], "eaves": 5.2, "ridge": 8.2,
      "ridge_line": [[16, 4], [17.5, 4]] },
    { "name": "Shed", "footprint": [[17, 19.5], [20, 19.5], [20, 22], [17, 22]], "eaves": 2.2 }
  ],
  "extension": [
    { "name": "Extension", "footprint": [[6.2, 8], [6.2, 13.5], [11, 13.5], [11, 8]], "eaves": 5.2, "ridge": 7.2 }
  ],
  "fences": [
    { "line": [[0, 8], [0, 15], [6, 15]], "height": 1.8 },
    { "line": [[6, 8], [6, 22], [20, 22], [20, 8]], "height": 1.8 },
    { "line": [[12.75, 8], [12.75, 22]], "height": 1.8 }
  ],
  "gardens": [
    { "name": "12 Acacia Road", "outline": [[0, 8], [6, 8], [6, 15], [0, 15]] },
    { "name": "16 Acacia Road", "outline": [[12.75, 8], [20, 8], [20, 19.5], [17, 19.5], [17, 22], [12.75, 22]] }
  ]
}

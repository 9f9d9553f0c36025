{
  "title": "Rear extension at No. 14, after demolishing the garage",
  "latitude": 51.45,
  "longitude": -0.97,
  "north": 290,
  "dates": ["2027-03-21", "2027-06-21"],
  "sun_hours": 2,
  "lowest_sun": 10,
  "square": 0.5,
  "step_minutes": 10,
  "threshold": { "percent_of_garden": 50, "percent_of_former": 80 },
  "buildings": [
    { "name": "No. 12", "footprint": [[0, 0], [6, 0], [6, 8], [0, 8]], "eaves": 5.2, "ridge": 8.2 },
    { "name": "No. 14", "footprint": [[6, 0], [12, 0], [12, 8], [6, 8]], "eaves": 5.2, "ridge": 8.2 },
    { "name": "Garage", "footprint": [[6.2, 13], [6.2, 19], [9.4, 19], [9.4, 13]], "eaves": 2.6, "ridge": 4.5,
      "demolish": true }
  ],
  "extension": [
    { "name": "Extension", "footprint": [[6.2, 8], [11, 8], [11, 12.5], [6.2, 12.5]], "eaves": 3.6 }
  ],
  "fences": [
    { "line": [[0, 8], [0, 19], [6, 19], [6, 8]], "height": 1.8 }
  ],
  "gardens": [
    { "name": "No. 12", "outline": [[0, 8], [6, 8], [6, 19], [0, 19]] },
    { "name": "No. 12 patio", "outline": [[0, 8], [6, 8], [6, 13], [0, 13]] }
  ]
}

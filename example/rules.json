{
  "increment_percent": 10,
  "activity_percent": 80,
  "seed": 1,
  "regions": [
    {"name": "Coast", "supply": 4, "points": 2, "opening_price": 1000, "cap": 3},
    {"name": "Hills", "supply": 3, "points": 1, "opening_price": 400}
  ],
  "bidders": [
    {"name": "Aster", "eligibility": 8},
    {"name": "Birch", "eligibility": 8, "cap": 4},
    {"name": "Cedar", "eligibility": 6}
  ]
}

{
  "event": "Flood at the corner shop",
  "policies": [
    {"name": "Harbor", "order": 1, "covers": ["stock", "equipment"],
     "category_limits": {"stock": 2000}, "deductible": 500, "absorbs_deductible": false}
  ],
  "items": [
    {"name": "Flour", "category": "stock", "replacement_cost": 2400},
    {"name": "Mixer", "category": "equipment", "replacement_cost": 4000, "depreciation": 1000}
  ]
}

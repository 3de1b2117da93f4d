{
  "event": "Flood",
  "policies": [
    {"name": "Harbor", "order": 1, "covers": ["stock", "equipment"], "deductible": 900, "absorbs_deductible": false},
    {"name": "Keystone", "order": 1, "covers": ["fittings", "equipment"], "deductible": 900, "absorbs_deductible": false},
    {"name": "Lantern", "order": 1, "covers": ["stock", "fittings"], "deductible": 900, "absorbs_deductible": false}
  ],
  "items": [
    {"name": "Flour", "category": "stock", "replacement_cost": 10000},
    {"name": "Oven", "category": "equipment", "replacement_cost": 10000},
    {"name": "Counter", "category": "fittings", "replacement_cost": 10000}
  ]
}

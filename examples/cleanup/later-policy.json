{
  "event": "Flood",
  "policies": [
    {"name": "Harbor", "order": 1, "covers": ["equipment"], "deductible": 1000, "absorbs_deductible": false},
    {"name": "Keystone", "order": 2, "covers": ["equipment", "fittings"], "deductible": 250, "absorbs_deductible": false, "cleanup_percent": 12.25}
  ],
  "items": [
    {"name": "Oven", "category": "equipment", "replacement_cost": 9000},
    {"name": "Counter", "category": "fittings", "replacement_cost": 2600}
  ]
}

{
  "event": "Flood",
  "policies": [
    {"name": "Harbor", "order": 1, "covers": ["equipment"], "deductible": 1000, "absorbs_deductible": false, "cleanup_percent": 10},
    {"name": "Keystone", "order": 1, "covers": ["equipment"], "deductible": 4000, "absorbs_deductible": false, "cleanup_percent": 10}
  ],
  "items": [
    {"name": "Oven", "category": "equipment", "replacement_cost": 10000}
  ]
}

{
  "event": "Flood",
  "policies": [
    {"name": "Harbor", "order": 1, "covers": ["stock", "equipment"], "deductible": 0, "absorbs_deductible": false, "limit": 10000},
    {"name": "Keystone", "order": 1, "covers": ["equipment"], "deductible": 0, "absorbs_deductible": false}
  ],
  "items": [
    {"name": "Flour", "category": "stock", "replacement_cost": 10000},
    {"name": "Oven", "category": "equipment", "replacement_cost": 5000}
  ]
}

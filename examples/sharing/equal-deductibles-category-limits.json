{
  "event": "Flood",
  "policies": [
    {"name": "Harbor", "order": 1, "covers": ["stock", "equipment"], "deductible": 1000, "absorbs_deductible": false, "category_limits": {"stock": 10000}},
    {"name": "Keystone", "order": 1, "covers": ["fittings", "equipment"], "deductible": 1000, "absorbs_deductible": false, "category_limits": {"fittings": 10000}}
  ],
  "items": [
    {"name": "Flour", "category": "stock", "replacement_cost": 12000},
    {"name": "Oven", "category": "equipment", "replacement_cost": 10000},
    {"name": "Counter", "category": "fittings", "replacement_cost": 12000}
  ]
}

{
  "event": "Flood",
  "policies": [
    {"name": "Keystone", "order": 1, "covers": ["equipment"], "deductible": 1000, "absorbs_deductible": false},
    {"name": "Harbor", "order": 1, "covers": ["stock", "equipment"], "deductible": 1000, "absorbs_deductible": false}
  ],
  "items": [
    {"name": "Flour", "category": "stock", "replacement_cost": 10000},
    {"name": "Oven", "category": "equipment", "replacement_cost": 10000}
  ],
  "revisions": [
    {"note": "Oven invoice", "changes": [{"name": "Oven", "replacement_cost": 15000}]}
  ]
}

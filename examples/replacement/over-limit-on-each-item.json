{
  "event": "Flood",
  "policies": [
    {"name": "Harbor", "order": 1, "covers": ["equipment"], "limit": 500.00, "pays_replacement_cost": true, "deductible": 0.00, "absorbs_deductible": false},
    {"name": "Summit", "order": 2, "covers": ["equipment"], "deductible": 0.00, "absorbs_deductible": false}
  ],
  "items": [
    {"name": "Mixer", "category": "equipment", "replacement_cost": 1000.00},
    {"name": "Oven", "category": "equipment", "replacement_cost": 2000.00, "depreciation": 1000.00, "replaced_for": 2000.00}
  ]
}

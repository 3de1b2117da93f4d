{
  "event": "Flood",
  "policies": [
    {"name": "Harbor", "order": 1, "covers": ["equipment"], "limit": 6000, "deductible": 1000, "absorbs_deductible": false, "pays_replacement_cost": true},
    {"name": "Summit", "order": 2, "covers": ["equipment"], "deductible": 0, "absorbs_deductible": false}
  ],
  "items": [
    {"name": "Oven", "category": "equipment", "replacement_cost": 12000, "depreciation": 2000, "replaced_for": 12000}
  ]
}

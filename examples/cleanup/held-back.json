{
  "event": "Flood",
  "policies": [
    {"name": "Harbor", "order": 1, "covers": ["equipment"], "deductible": 1000, "absorbs_deductible": false, "pays_replacement_cost": true, "cleanup_percent": 5}
  ],
  "items": [
    {"name": "Oven", "category": "equipment", "replacement_cost": 12000, "depreciation_percent": 25}
  ],
  "revisions": [
    {"note": "Oven replaced", "changes": [{"name": "Oven", "replaced_for": 11000}]}
  ]
}

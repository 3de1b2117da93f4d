{
  "event": "Flood",
  "policies": [
    {"name": "Harbor", "order": 1, "covers": ["equipment"], "deductible": 1000, "absorbs_deductible": false, "pays_replacement_cost": true},
    {"name": "Keystone", "order": 1, "covers": ["equipment"], "deductible": 4000, "absorbs_deductible": false}
  ],
  "items": [
    {"name": "Oven", "category": "equipment", "replacement_cost": 11600, "depreciation": 3600},
    {"name": "Mixer", "category": "equipment", "replacement_cost": 2500, "depreciation": 500}
  ],
  "revisions": [
    {
      "note": "Oven replaced",
      "changes": [
        {"name": "Oven", "replaced_for": 11600}
      ]
    }
  ]
}

{
  "event": "Flood",
  "policies": [
    {"name": "Harbor", "order": 1, "covers": ["equipment"], "limit": 6000, "deductible": 0, "absorbs_deductible": false, "pays_replacement_cost": true},
    {"name": "Keystone", "order": 1, "covers": ["equipment"], "deductible": 0, "absorbs_deductible": false}
  ],
  "items": [
    {"name": "Oven", "category": "equipment", "replacement_cost": 13000, "depreciation": 3000}
  ],
  "revisions": [
    {
      "note": "Oven replaced",
      "changes": [
        {"name": "Oven", "replaced_for": 13000}
      ]
    }
  ]
}

{
  "event": "Flood",
  "policies": [
    {"name": "Harbor", "order": 1, "covers": ["equipment"], "deductible": 1000, "absorbs_deductible": false, "pays_replacement_cost": false},
    {"name": "Summit", "order": 2, "covers": ["equipment"], "deductible": 500, "absorbs_deductible": false, "pays_replacement_cost": true}
  ],
  "items": [
    {"name": "Oven", "category": "equipment", "replacement_cost": 12000, "depreciation": 3000},
    {"name": "Mixer", "category": "equipment", "replacement_cost": 1400, "depreciation": 400}
  ],
  "revisions": [
    {
      "note": "Oven replaced",
      "changes": [
        {"name": "Oven", "replaced_for": 12000}
      ]
    }
  ]
}

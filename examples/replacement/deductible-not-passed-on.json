{
  "event": "Flood",
  "policies": [
    {"name": "Harbor", "order": 1, "covers": ["stock", "tools"], "limit": 2000, "deductible": 0, "absorbs_deductible": false},
    {"name": "Keystone", "order": 1, "covers": ["signs", "tools"], "deductible": 2000, "absorbs_deductible": false, "pays_replacement_cost": true},
    {"name": "Summit", "order": 2, "covers": ["signs", "tools"], "deductible": 0, "absorbs_deductible": false, "pays_replacement_cost": true}
  ],
  "items": [
    {"name": "Stock", "category": "stock", "replacement_cost": 1500},
    {"name": "Signs", "category": "signs", "replacement_cost": 10000},
    {"name": "Tools", "category": "tools", "replacement_cost": 6500, "depreciation": 5500}
  ],
  "revisions": [
    {
      "note": "Tools replaced",
      "changes": [
        {"name": "Tools", "replaced_for": 6500}
      ]
    }
  ]
}

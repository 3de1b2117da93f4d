{
  "event": "Flood",
  "policies": [
    {"name": "Harbor", "order": 1, "covers": ["stock"], "deductible": 1000, "absorbs_deductible": false},
    {"name": "Keystone", "order": 1, "covers": ["stock"], "deductible": 1000, "absorbs_deductible": false},
    {"name": "Summit", "order": 1, "covers": ["stock"], "limit": 2000, "deductible": 1000, "absorbs_deductible": false, "pays_replacement_cost": true},
    {"name": "Tower", "order": 1, "covers": ["tools"], "deductible": 0, "absorbs_deductible": false},
    {"name": "Union", "order": 1, "covers": ["tools"], "deductible": 0, "absorbs_deductible": false, "pays_replacement_cost": true}
  ],
  "items": [
    {"name": "Stock", "category": "stock", "replacement_cost": 13000, "depreciation": 3000, "replaced_for": 13000}
  ],
  "revisions": [
    {
      "note": "Tools found",
      "new_items": [
        {"name": "Tools", "category": "tools", "replacement_cost": 6000}
      ]
    }
  ]
}

{
  "event": "Flood",
  "policies": [
    {"name": "Harbor", "order": 1, "covers": ["stock"], "deductible": 0, "absorbs_deductible": false},
    {"name": "Keystone", "order": 1, "covers": ["stock", "tools", "signs"], "limit": 6000, "deductible": 1000, "absorbs_deductible": true},
    {"name": "Summit", "order": 2, "covers": ["signs"], "deductible": 500, "absorbs_deductible": false}
  ],
  "items": [
    {"name": "Signs", "category": "signs", "replacement_cost": 3000},
    {"name": "Tools", "category": "tools", "replacement_cost": 3000},
    {"name": "Stock", "category": "stock", "replacement_cost": 6000}
  ],
  "revisions": [
    {"note": "Tools invoice", "changes": [{"name": "Tools", "replacement_cost": 9000}]}
  ]
}

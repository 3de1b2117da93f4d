{
  "event": "Flood",
  "policies": [
    {"name": "Harbor", "order": 1, "covers": ["stock", "tools"], "limit": 3000, "deductible": 1000, "absorbs_deductible": true},
    {"name": "Keystone", "order": 1, "covers": ["tools", "signs"], "limit": 3000, "deductible": 1000, "absorbs_deductible": true},
    {"name": "Summit", "order": 1, "covers": ["signs", "stock"], "limit": 3000, "deductible": 1000, "absorbs_deductible": true},
    {"name": "Tower", "order": 2, "covers": ["signs"], "deductible": 0, "absorbs_deductible": false}
  ],
  "items": [
    {"name": "Stock", "category": "stock", "replacement_cost": 9000},
    {"name": "Tools", "category": "tools", "replacement_cost": 9000},
    {"name": "Signs", "category": "signs", "replacement_cost": 9000}
  ]
}

{
  "event": "Flood",
  "policies": [
    {"name": "Harbor", "order": 1, "covers": ["stock", "tools"], "limit": 5000, "deductible": 2000, "absorbs_deductible": true},
    {"name": "Keystone", "order": 1, "covers": ["tools"], "deductible": 2500, "absorbs_deductible": true},
    {"name": "Summit", "order": 2, "covers": ["stock"], "deductible": 0, "absorbs_deductible": false}
  ],
  "items": [
    {"name": "Stock", "category": "stock", "replacement_cost": 8000},
    {"name": "Tools", "category": "tools", "replacement_cost": 2000}
  ]
}

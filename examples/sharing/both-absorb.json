{
  "event": "Flood",
  "policies": [
    {"name": "Keystone", "order": 1, "covers": ["tools"], "limit": 1000, "deductible": 1000, "absorbs_deductible": true},
    {"name": "Harbor", "order": 1, "covers": ["stock", "tools"], "limit": 3000, "deductible": 1000, "absorbs_deductible": true},
    {"name": "Summit", "order": 2, "covers": ["tools"], "deductible": 0, "absorbs_deductible": false}
  ],
  "items": [
    {"name": "Stock", "category": "stock", "replacement_cost": 9000},
    {"name": "Tools", "category": "tools", "replacement_cost": 6000}
  ]
}

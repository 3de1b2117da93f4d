{
  "event": "Flood",
  "policies": [
    {"name": "Keystone", "order": 1, "covers": ["stock"], "deductible": 1000, "absorbs_deductible": false},
    {"name": "Harbor", "order": 1, "covers": ["stock", "tools"], "limit": 5000, "deductible": 1000, "absorbs_deductible": false},
    {"name": "Summit", "order": 2, "covers": ["tools"], "deductible": 0, "absorbs_deductible": false}
  ],
  "items": [
    {"name": "Stock", "category": "stock", "replacement_cost": 800},
    {"name": "Tools", "category": "tools", "replacement_cost": 7200}
  ]
}

{
  "event": "Flood",
  "policies": [
    {"name": "Summit", "order": 1, "covers": ["stock"], "deductible": 3000, "absorbs_deductible": false},
    {"name": "Keystone", "order": 1, "covers": ["tools"], "deductible": 3000, "absorbs_deductible": false},
    {"name": "Harbor", "order": 1, "covers": ["stock", "tools"], "deductible": 3000, "absorbs_deductible": false}
  ],
  "items": [
    {"name": "Stock", "category": "stock", "replacement_cost": 1500},
    {"name": "Tools", "category": "tools", "replacement_cost": 4500}
  ]
}

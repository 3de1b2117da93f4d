{
  "event": "Flood",
  "policies": [
    {"name": "Harbor", "order": 1, "covers": ["stock", "tools"], "limit": 3000, "deductible": 1000, "absorbs_deductible": false},
    {"name": "Keystone", "order": 1, "covers": ["tools"], "category_limits": {"tools": 4000}, "deductible": 1000, "absorbs_deductible": false},
    {"name": "Summit", "order": 2, "covers": ["tools"], "deductible": 0, "absorbs_deductible": false}
  ],
  "items": [
    {"name": "Stock", "category": "stock", "replacement_cost": 6000},
    {"name": "Tools", "category": "tools", "replacement_cost": 9000}
  ]
}

{
  "event": "Flood",
  "policies": [
    {"name": "Harbor", "order": 1, "covers": ["tools"], "deductible": 1500.00, "absorbs_deductible": false},
    {"name": "Keystone", "order": 1, "covers": ["stock", "tools"], "limit": 6500.00, "deductible": 2500.00, "absorbs_deductible": false},
    {"name": "Tower", "order": 1, "covers": ["signs"], "deductible": 1500.00, "absorbs_deductible": true},
    {"name": "Summit", "order": 2, "covers": ["stock"], "deductible": 0.00, "absorbs_deductible": false}
  ],
  "items": [
    {"name": "Stock", "category": "stock", "replacement_cost": 8500.00},
    {"name": "Tools", "category": "tools", "replacement_cost": 1000.00},
    {"name": "Signs", "category": "signs", "replacement_cost": 4000.00}
  ]
}

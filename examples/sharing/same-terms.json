{
  "event": "Flood",
  "policies": [
    {"name": "Harbor", "order": 1, "covers": ["stock"], "limit": 3000, "deductible": 5000, "absorbs_deductible": true},
    {"name": "Keystone", "order": 1, "covers": ["stock"], "limit": 3000, "deductible": 5000, "absorbs_deductible": true},
    {"name": "Summit", "order": 1, "covers": ["stock"], "deductible": 10000, "absorbs_deductible": false}
  ],
  "items": [
    {"name": "Stock", "category": "stock", "replacement_cost": 8000}
  ]
}

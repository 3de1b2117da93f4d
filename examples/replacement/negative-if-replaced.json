{
  "event": "Flood",
  "policies": [
    {"name": "Harbor", "order": 1, "covers": ["stock", "tools"], "limit": 4000.00, "pays_replacement_cost": true, "deductible": 0.00, "absorbs_deductible": false},
    {"name": "Keystone", "order": 2, "covers": ["stock"], "deductible": 0.00, "absorbs_deductible": false}
  ],
  "items": [
    {"name": "Stock", "category": "stock", "replacement_cost": 9000.00, "depreciation": 6000.00},
    {"name": "Tools", "category": "tools", "replacement_cost": 3000.00}
  ]
}

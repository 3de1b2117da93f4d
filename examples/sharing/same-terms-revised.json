{
  "event": "Flood",
  "policies": [
    {"name": "Summit", "order": 1, "covers": ["stock"], "deductible": 10000, "absorbs_deductible": false},
    {"name": "Keystone", "order": 1, "covers": ["stock"], "limit": 3000, "deductible": 5000, "absorbs_deductible": true},
    {"name": "Harbor", "order": 1, "covers": ["stock"], "limit": 3000, "deductible": 5000, "absorbs_deductible": true}
  ],
  "items": [
    {"name": "Stock", "category": "stock", "replacement_cost": 7000}
  ],
  "revisions": [
    {
      "note": "Stock count",
      "changes": [
        {"name": "Stock", "replacement_cost": 9000}
      ]
    }
  ]
}

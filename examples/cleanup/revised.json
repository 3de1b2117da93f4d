{
  "event": "Flood",
  "policies": [
    {"name": "Harbor", "order": 1, "covers": ["stock"], "deductible": 1000, "absorbs_deductible": false, "cleanup_percent": 7.5}
  ],
  "items": [
    {"name": "Flour", "category": "stock", "replacement_cost": 5000.10}
  ],
  "revisions": [
    {"note": "Stock count", "changes": [{"name": "Flour", "replacement_cost": 5400.20}]},
    {"note": "Invoice", "changes": [{"name": "Flour", "replacement_cost": 5300.13}]}
  ]
}

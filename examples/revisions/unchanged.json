{
  "event": "Flood",
  "policies": [
    {"name": "Harbor", "order": 1, "covers": ["stock"], "deductible": 250.00, "absorbs_deductible": false}
  ],
  "items": [
    {"name": "Flour", "category": "stock", "replacement_cost": 1000.00}
  ],
  "revisions": [
    {"note": "Recount", "changes": [{"name": "Flour", "replacement_cost": 1000.00}]}
  ]
}

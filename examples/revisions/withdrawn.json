{
  "event": "Flood",
  "policies": [
    {"name": "Harbor", "order": 1, "covers": ["stock", "equipment"], "deductible": 500.00, "absorbs_deductible": false}
  ],
  "items": [
    {"name": "Flour", "category": "stock", "replacement_cost": 2000.00},
    {"name": "Sugar", "category": "stock", "replacement_cost": 600.00, "depreciation": 100.00},
    {"name": "Mixer", "category": "equipment", "replacement_cost": 999.99, "depreciation_percent": 15}
  ],
  "revisions": [
    {"note": "Sugar unharmed, mixer quoted", "changes": [{"name": "Sugar", "replacement_cost": 0.00, "depreciation": 0.00}, {"name": "Mixer", "replacement_cost": 1099.99}]}
  ]
}

{
  "event": "Flood",
  "policies": [
    {"name": "Harbor", "order": 1, "covers": ["stock", "equipment"], "deductible": 500, "absorbs_deductible": false, "limit": 50000, "cleanup_percent": 5}
  ],
  "uninsured": ["cash"],
  "items": [
    {"name": "Flour", "category": "stock", "replacement_cost": 3150.41},
    {"name": "Oven", "category": "equipment", "replacement_cost": 12000, "depreciation_percent": 25},
    {"name": "Till float", "category": "cash", "replacement_cost": 180}
  ]
}

{
  "event": "Flood",
  "policies": [
    {"name": "Harbor", "order": 1, "covers": ["equipment", "fittings"], "category_limits": {"fittings": 3000}, "deductible": 2000, "absorbs_deductible": false, "pays_replacement_cost": true}
  ],
  "uninsured": ["signs"],
  "items": [
    {"name": "Oven", "category": "equipment", "replacement_cost": 12000, "depreciation_percent": 25},
    {"name": "Mixer", "category": "equipment", "replacement_cost": 4000, "depreciation": 1000},
    {"name": "Fridge", "category": "equipment", "replacement_cost": 2500, "depreciation": 500},
    {"name": "Slicer", "category": "equipment", "replacement_cost": 4000, "depreciation": 500},
    {"name": "Counter", "category": "fittings", "replacement_cost": 4000, "depreciation": 1500},
    {"name": "Sign", "category": "signs", "replacement_cost": 800, "depreciation": 200}
  ],
  "revisions": [
    {
      "note": "Receipts",
      "changes": [
        {"name": "Oven", "replaced_for": 11000},
        {"name": "Mixer", "replaced_for": 4600},
        {"name": "Fridge", "replaced_for": 0},
        {"name": "Sign", "replaced_for": 800}
      ]
    }
  ]
}

{
  "event": "Flood at the Mill Street Bakery",
  "policies": [
    {
      "name": "Harbor",
      "order": 1,
      "covers": ["stock", "equipment", "fittings"],
      "category_limits": {"stock": 5000},
      "limit": 50000,
      "deductible": 1000,
      "absorbs_deductible": true
    },
    {
      "name": "Keystone",
      "order": 1,
      "covers": ["equipment"],
      "limit": 6000,
      "deductible": 1500,
      "absorbs_deductible": false
    }
  ],
  "uninsured": ["cash"],
  "items": [
    {"name": "Flour", "category": "stock", "replacement_cost": 3150.40},
    {"name": "Packaging", "category": "stock", "replacement_cost": 2249.60},
    {"name": "Deck oven", "category": "equipment", "replacement_cost": 12000, "depreciation_percent": 25},
    {"name": "Mixer", "category": "equipment", "replacement_cost": 3499.99, "depreciation": 700},
    {"name": "Counter", "category": "fittings", "replacement_cost": 2600, "depreciation_percent": 10},
    {"name": "Till float", "category": "cash", "replacement_cost": 180}
  ],
  "revisions": [
    {"note": "Oven invoice", "changes": [{"name": "Deck oven", "replacement_cost": 13200}]},
    {
      "note": "Stock count",
      "changes": [{"name": "Flour", "replacement_cost": 3410.15}],
      "new_items": [{"name": "Sugar", "category": "stock", "replacement_cost": 612.80}]
    }
  ]
}

{
  "event": "Flood",
  "policies": [
    {"name": "Harbor", "order": 1, "covers": ["stock", "fittings"], "category_limits": {"stock": 5000}, "deductible": 1000, "absorbs_deductible": true, "pays_replacement_cost": true}
  ],
  "items": [
    {"name": "Linen", "category": "stock", "replacement_cost": 6500, "depreciation": 1500},
    {"name": "Counter", "category": "fittings", "replacement_cost": 2000}
  ],
  "revisions": [
    {
      "note": "Linen replaced",
      "changes": [
        {"name": "Linen", "replaced_for": 6500}
      ]
    }
  ]
}

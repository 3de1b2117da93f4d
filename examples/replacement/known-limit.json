{
  "event": "Flood",
  "policies": [
    {"name": "A", "order": 1, "covers": ["stock", "signs"], "category_limits": {"signs": 1500}, "deductible": 3500, "absorbs_deductible": false},
    {"name": "B", "order": 1, "covers": ["stock", "tools", "signs"], "category_limits": {"signs": 500}, "deductible": 1500, "absorbs_deductible": false, "pays_replacement_cost": true},
    {"name": "C", "order": 1, "covers": ["tools", "signs"], "deductible": 3500, "absorbs_deductible": false}
  ],
  "items": [
    {"name": "Stock", "category": "stock", "replacement_cost": 5000},
    {"name": "Tools", "category": "tools", "replacement_cost": 4000},
    {"name": "Signs", "category": "signs", "replacement_cost": 5500, "depreciation": 2500}
  ],
  "revisions": [
    {"note": "Signs replaced", "changes": [{"name": "Signs", "replaced_for": 5500}]}
  ]
}

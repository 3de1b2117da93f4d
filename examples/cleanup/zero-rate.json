{
  "event": "Leak",
  "policies": [
    {"name": "Harbor", "order": 1, "covers": ["stock"], "deductible": 500, "absorbs_deductible": false, "cleanup_percent": 0}
  ],
  "items": [
    {"name": "Flour", "category": "stock", "replacement_cost": 800}
  ]
}

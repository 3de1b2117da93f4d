{
  "event": "Leak",
  "policies": [
    {"name": "Harbor", "order": 1, "covers": ["stock"], "deductible": 1000, "absorbs_deductible": false, "cleanup_percent": 100}
  ],
  "items": [
    {"name": "Flour", "category": "stock", "replacement_cost": 800}
  ]
}

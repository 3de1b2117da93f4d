{
  "event": "Flood",
  "policies": [
    {"name": "Harbor", "order": 1, "covers": ["stock"], "limit": 8100, "deductible": 0, "absorbs_deductible": false, "cleanup_percent": 5}
  ],
  "items": [
    {"name": "Stock", "category": "stock", "replacement_cost": 8000}
  ]
}

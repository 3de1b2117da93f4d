{
  "event": "Flood",
  "policies": [
    {"name": "Harbor", "order": 1, "covers": ["tools", "signs"], "deductible": 5000, "absorbs_deductible": false},
    {"name": "Keystone", "order": 1, "covers": ["signs"], "deductible": 2500, "absorbs_deductible": false},
    {"name": "Summit", "order": 1, "covers": ["tools"], "deductible": 2500, "absorbs_deductible": false}
  ],
  "items": [
    {"name": "Tools", "category": "tools", "replacement_cost": 2000},
    {"name": "Signs", "category": "signs", "replacement_cost": 6000}
  ]
}

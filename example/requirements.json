[
  {
    "name": "Electrical", "hours": 120, "prior_cap": 30,
    "subareas": [
      {"name": "Wiring", "hours": 60, "exclusive": true},
      {"name": "Motors", "hours": 40, "exclusive": true}
    ]
  },
  {"name": "Safety", "hours": 20}
]

{
  "id": "MILLER-1",
  "effective": "2022-03-15",
  "tracts": ["North", "South"],
  "clauses": {
    "tracts_stand_alone": true,
    "primary_term": {"name": "Para. 2", "months": 36},
    "production": {
      "name": "Para. 2", "minimum_barrels": 10, "minimum_mcf": 60,
      "grace": {"name": "Para. 6(b)", "days": 60}
    },
    "drilling": {"name": "Para. 6(a)", "grace": {"name": "Para. 6(a)", "days": 90}},
    "stoppages": {"name": "Para. 11", "cap_days": 180, "grace": {"name": "Para. 11", "days": 15}},
    "idle_payments": {
      "name": "Para. 4", "amount": 640.00, "months": 12, "days_to_pay": 90, "cap_days": 540
    }
  },
  "wells": [
    {"id": "N-1", "tracts": ["North"]},
    {"id": "S-1", "tracts": ["South"]}
  ],
  "production": [
    {"id": "P-101", "well": "S-1", "month": "2025-02", "barrels": 410},
    {"id": "P-102", "well": "S-1", "month": "2025-03", "barrels": 385},
    {"id": "P-103", "well": "S-1", "month": "2025-04", "barrels": 4},
    {"id": "P-104", "well": "N-1", "month": "2025-06", "mcf": 9100},
    {"id": "P-105", "well": "N-1", "month": "2025-07", "mcf": 8650},
    {"id": "P-106", "well": "S-1", "month": "2026-11", "barrels": 220},
    {"id": "P-107", "well": "S-1", "month": "2026-12", "barrels": 260}
  ],
  "drilling": [
    {"id": "D-1", "well": "N-1", "from": "2025-03-01", "through": "2025-04-20"}
  ],
  "stoppages": [
    {"id": "FLOOD-25", "tracts": ["North"], "from": "2025-08-20", "through": "2025-10-31"}
  ],
  "idle_payments": [
    {"id": "CHK-5501", "well": "S-1", "from": "2025-04-01", "paid": "2025-07-15", "amount": 640.00},
    {"id": "CHK-5630", "well": "N-1", "from": "2025-11-01", "paid": "2025-12-05", "amount": 640.00},
    {"id": "CHK-6012", "well": "N-1", "from": "2026-11-01", "paid": "2026-10-20", "amount": 640.00}
  ]
}

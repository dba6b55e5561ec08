{
  "month": "2027-01",
  "figures": {
    "vans": 500.00, "castings": 4000.00,
    "area-maintenance": 100, "area-machining": 200,
    "jobs-machining": 4, "jobs-pumps": 1,
    "miles-valves": 30, "miles-repairs": 20
  }
}

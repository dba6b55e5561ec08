{
  "month": "2027-01",
  "figures": {"fitters": 2700.00, "machinists": 8000.00, "hours-pumps": 200, "hours-valves": 100}
}

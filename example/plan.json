{
  "poll_seconds": 1,
  "systems": [
    {"name": "utility", "url": "http://127.0.0.1:8750/utility", "cutoff_seconds": 3},
    {"name": "payroll", "url": "http://127.0.0.1:8750/payroll", "cutoff_seconds": 10},
    {"name": "works", "url": "http://127.0.0.1:8750/works", "cutoff_seconds": 10}
  ],
  "expenses": [
    {"name": "gas", "system": "utility", "to": "heating",
     "estimate": {"value": 900.00, "approved_by": "Ruth"}},
    {"name": "fitters", "system": "payroll", "to": "maintenance"},
    {"name": "machinists", "system": "payroll", "to": "machining"},
    {"name": "vans", "system": "works", "to": "transport"},
    {"name": "castings", "system": "works", "to": "pumps"}
  ],
  "usage": [
    {"name": "area-maintenance", "system": "works"},
    {"name": "area-machining", "system": "works"},
    {"name": "jobs-machining", "system": "works"},
    {"name": "jobs-pumps", "system": "works"},
    {"name": "hours-pumps", "system": "payroll"},
    {"name": "hours-valves", "system": "payroll",
     "estimate": {"value": 120, "approved_by": "Tom"}},
    {"name": "miles-valves", "system": "works"},
    {"name": "miles-repairs", "system": "works"}
  ],
  "departments": [
    {"name": "heating", "spread": [
      {"to": "maintenance", "by": "area-maintenance"},
      {"to": "machining", "by": "area-machining"}
    ]},
    {"name": "maintenance", "spread": [
      {"to": "machining", "by": "jobs-machining"},
      {"to": "pumps", "by": "jobs-pumps"}
    ]},
    {"name": "machining", "spread": [
      {"to": "pumps", "by": "hours-pumps"},
      {"to": "valves", "by": "hours-valves"}
    ]},
    {"name": "transport", "spread": [
      {"to": "valves", "by": "miles-valves"},
      {"to": "repairs", "by": "miles-repairs"}
    ]}
  ],
  "product_lines": ["pumps", "valves", "repairs"]
}

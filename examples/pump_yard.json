{
  "grid": { "columns": 30, "rows": 20, "cell_m": 2 },
  "wind": { "from_degrees": 270, "speed_m_per_s": 3 },
  "alarm_mg_per_m3": 25,
  "deadline_s": 30,
  "leaks": [
    { "name": "pump", "cell": { "column": 5, "row": 10 }, "rate_g_per_s": 20 },
    { "name": "valve", "cell": { "column": 9, "row": 10 }, "rate_g_per_s": 20 }
  ],
  "sites": [
    { "name": "west gate", "cell": { "column": 0, "row": 10 }, "cost": 300 },
    { "name": "lamp post", "cell": { "column": 7, "row": 10 }, "cost": 600 },
    { "name": "pipe rack", "cell": { "column": 14, "row": 10 }, "cost": 900 }
  ]
}

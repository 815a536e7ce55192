{
  "grid": { "columns": 40, "rows": 30, "cell_m": 2 },
  "winds": [
    { "name": "west", "percent": 55, "from_degrees": 270, "speed_m_per_s": 2.5, "wander_degrees": 25, "stability": "C" },
    { "name": "light west", "percent": 25.5, "from_degrees": 265, "speed_m_per_s": 1.5 },
    { "name": "east", "percent": 15, "from_degrees": 90, "speed_m_per_s": 3, "wander_degrees": 10 }
  ],
  "alarm_mg_per_m3": 25,
  "deadline_s": 60,
  "leaks": [
    { "name": "tank A", "cell": { "column": 5, "row": 20 }, "rate_g_per_s": 40 },
    { "name": "tank B", "cell": { "column": 5, "row": 16 }, "rate_g_per_s": 40 },
    { "name": "pump seal", "cell": { "column": 14, "row": 18 }, "rate_g_per_s": 8, "deadline_s": 30 },
    { "name": "loading arm", "cell": { "column": 10, "row": 6 }, "rate_g_per_s": 25 },
    { "name": "sample tap", "cell": { "column": 22, "row": 26 }, "rate_g_per_s": 1 }
  ],
  "sites": [
    { "name": "bund wall", "cell": { "column": 10, "row": 20 }, "cost": 900 },
    { "name": "pipe rack", "cell": { "column": 19, "row": 18 }, "cost": 1400 },
    { "name": "lamp post", "cell": { "column": 18, "row": 6 }, "cost": 750 },
    { "name": "control room", "cell": { "column": 30, "row": 12 }, "cost": 2600 },
    { "name": "north gate", "cell": { "column": 30, "row": 28 }, "cost": 600 },
    { "name": "east fence", "cell": { "column": 32, "row": 25 }, "cost": 650 },
    { "name": "west fence", "cell": { "column": 0, "row": 19 }, "cost": 700 },
    { "name": "truck gate", "cell": { "column": 2, "row": 6 }, "cost": 550 }
  ]
}

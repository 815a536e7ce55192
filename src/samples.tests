// Plants that the tests of several modules share.

// The wind blows steadily east, so the leak's gas passes `east` and never reaches `west`.
pub const yard_json = """
  \{
    "grid": \{ "columns": 20, "rows": 10, "cell_m": 2 },
    "wind": \{ "from_degrees": 270, "speed_m_per_s": 2, "wander_degrees": 0, "stability": "D" },
    "alarm_mg_per_m3": 100,
    "deadline_s": 30,
    "leaks": [\{ "name": "valve", "cell": \{ "column": 5, "row": 4 }, "rate_g_per_s": 10 }],
    "sites": [
      \{ "name": "west", "cell": \{ "column": 0, "row": 4 }, "cost": 100 },
      \{ "name": "east", "cell": \{ "column": 15, "row": 4 }, "cost": 1250.5 }
    ]
  }
  """

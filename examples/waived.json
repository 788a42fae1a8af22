{
  "manufacturer": "Kessler Pack",
  "delivered": "2025-01-15",
  "final_limit": { "months": 30 },
  "terms": {
    "standard": {
      "period": { "months": 24, "hours": 8000 },
      "on_breakdown": "pause",
      "on_replacement": { "at_least": { "months": 12, "hours": 4000 } },
      "on_missed_maintenance": "suspend"
    },
    "short": {
      "period": { "months": 12 },
      "on_breakdown": "keep_running",
      "on_replacement": "inherit",
      "on_missed_maintenance": "void"
    },
    "bought-in": {
      "period": { "months": 24 },
      "on_breakdown": "keep_running",
      "on_replacement": "restart",
      "on_missed_maintenance": "void"
    }
  },
  "machine": {
    "id": "cartoner", "name": "KP 400", "terms": "standard",
    "parts": [
      { "id": "drive", "parts": [
        { "id": "gearbox", "parts": [{ "id": "bearing" }],
          "supplier": { "name": "Zahnwerk", "terms": "bought-in", "delivered": "2024-11-20", "starts": "delivery" } },
        { "id": "motor",
          "supplier": { "name": "Elmot", "terms": "bought-in", "delivered": "2024-10-01", "starts": "delivery" } }
      ] },
      { "id": "gluer", "parts": [
        { "id": "pump",
          "supplier": { "name": "Leimtec", "terms": "short", "delivered": "2024-12-02", "starts": "delivery" } },
        { "id": "nozzle", "excluded": true }
      ] },
      { "id": "labeller", "terms": "short", "commissioned_separately": true }
    ]
  },
  "history": [
    { "event": "commissioning", "date": "2025-03-10", "part": "cartoner", "hours": 40 },
    { "event": "commissioning", "date": "2025-06-02", "part": "labeller", "hours": 900 },
    { "event": "missed_maintenance", "date": "2026-04-01", "parts": ["labeller"], "made_up": "2026-04-20",
      "waived": "2026-04-25" },
    { "event": "breakdown", "date": "2026-10-05", "last_day": "2026-10-14", "stopped": "cartoner" },
    { "event": "breakdown", "date": "2026-10-12", "last_day": "2026-10-16", "stopped": "drive" },
    { "event": "replacement", "date": "2026-10-16", "part": "gearbox", "hours": 6200, "reported": "2026-10-12" },
    { "event": "missed_maintenance", "date": "2026-12-01", "parts": ["gluer"] },
    { "event": "reading", "date": "2026-12-18", "hours": 6900 }
  ]
}

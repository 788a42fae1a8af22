{
  "manufacturer": "Kessler Pack",
  "delivered": "2025-01-15",
  "final_limit": { "months": 30 },
  "terms": {
    "standard": {
      "period": { "months": 24, "hours": 8000 }
    },
    "short": {
      "period": { "months": 12 }
    }
  },
  "machine": {
    "id": "cartoner", "name": "KP 400", "terms": "standard",
    "parts": [
      { "id": "drive", "parts": [
        { "id": "gearbox", "parts": [{ "id": "bearing" }] },
        { "id": "motor" }
      ] },
      { "id": "gluer", "parts": [{ "id": "pump" }, { "id": "nozzle", "excluded": true }] },
      { "id": "labeller", "terms": "short", "commissioned_separately": true }
    ]
  },
  "history": [
    { "event": "commissioning", "date": "2025-03-10", "part": "cartoner", "hours": 40 },
    { "event": "commissioning", "date": "2025-06-02", "part": "labeller", "hours": 900 },
    { "event": "reading", "date": "2026-12-18", "hours": 6900 }
  ]
}

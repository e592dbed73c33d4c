{
  "name": "12 Harbor Loop",
  "hold_limit_seconds": 180,
  "door_seconds": 10,
  "boarding_seconds": 3.0,
  "stops": [
    { "id": "DEP", "name": "Depot", "run_seconds": 80, "riders_per_hour": 60, "alighting_percent": 100 },
    { "id": "MIL", "name": "Mill", "run_seconds": 90, "riders_per_hour": 70, "alighting_percent": 5 },
    { "id": "ELM", "name": "Elm Park", "run_seconds": 100, "riders_per_hour": 80, "alighting_percent": 10 },
    { "id": "SCH", "name": "School", "run_seconds": 80, "riders_per_hour": 70, "alighting_percent": 20, "is_approved": true },
    { "id": "LIB", "name": "Library", "run_seconds": 90, "riders_per_hour": 60, "alighting_percent": 15 },
    { "id": "MKT", "name": "Market", "run_seconds": 110, "riders_per_hour": 110, "alighting_percent": 30 },
    { "id": "HAL", "name": "Town Hall", "run_seconds": 80, "riders_per_hour": 80, "alighting_percent": 25 },
    { "id": "STN", "name": "Station", "run_seconds": 100, "riders_per_hour": 130, "alighting_percent": 55, "is_approved": true },
    { "id": "BRG", "name": "Bridge", "run_seconds": 120, "riders_per_hour": 50, "alighting_percent": 10 },
    { "id": "QUA", "name": "Quay", "run_seconds": 90, "riders_per_hour": 70, "alighting_percent": 30 },
    { "id": "FER", "name": "Ferry", "run_seconds": 100, "riders_per_hour": 90, "alighting_percent": 45, "is_approved": true },
    { "id": "DOC", "name": "Docks", "run_seconds": 90, "riders_per_hour": 50, "alighting_percent": 15 },
    { "id": "HOS", "name": "Hospital", "run_seconds": 110, "riders_per_hour": 90, "alighting_percent": 30 },
    { "id": "COL", "name": "College", "run_seconds": 90, "riders_per_hour": 80, "alighting_percent": 40, "is_approved": true },
    { "id": "OAK", "name": "Oak Road", "run_seconds": 100, "riders_per_hour": 40, "alighting_percent": 30 },
    { "id": "GRN", "name": "Green", "run_seconds": 90, "riders_per_hour": 20, "alighting_percent": 45, "is_approved": true }
  ]
}

{
  "as_of": "2027-01-07",
  "galleries": [
    {
      "name": "Print Room",
      "lux": 50,
      "hours": {
        "tuesday": "10:00-17:00", "wednesday": "10:00-17:00", "thursday": "10:00-17:00",
        "friday": "10:00-20:30", "saturday": "10:00-17:00", "sunday": "11:00-17:00"
      },
      "exceptions": { "2027-03-26": "closed", "2027-05-31": "10:00-17:00" }
    },
    {
      "name": "Basel",
      "lux": 40,
      "hours": { "thursday": "10:00-18:00", "friday": "10:00-18:00", "saturday": "10:00-18:00" }
    }
  ],
  "works": [
    {
      "id": "D1", "title": "Hare", "allowance": 75000, "window_months": 60,
      "history": [{ "gallery": "Print Room", "from": "2023-09-01", "to": "2023-12-31" }]
    },
    {
      "id": "D2", "title": "Harbour at Dusk", "allowance": 150000, "window_months": 60,
      "loans": [{ "gallery": "Basel", "from": "2027-10-01", "to": "2028-01-31" }]
    },
    { "id": "D3", "title": "Study of Hands", "allowance": 100000, "window_months": 36 },
    { "id": "D4", "title": "Irises", "allowance": 60000, "window_months": 60 }
  ],
  "exhibitions": [
    {
      "name": "Lines of Light", "from": "2027-03-02", "to": "2027-11-28",
      "changeover_days": ["2027-06-01", "2027-08-31"],
      "positions": [
        { "name": "North", "gallery": "Print Room", "choices": ["D1", "D3"] },
        { "name": "Alcove", "gallery": "Print Room", "lux": 35, "choices": ["D2", "D4"] }
      ]
    }
  ]
}

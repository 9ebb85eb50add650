{
  "routes": [
    {
      "name": "46",
      "usual_kmh": 18,
      "directions": [
        {
          "name": "out",
          "path": [
            {"lat": -1.2858, "lon": 36.8250, "stop": "Kencom"},
            {"lat": -1.2885, "lon": 36.8150, "stop": "Serena"},
            {"lat": -1.2920, "lon": 36.8060},
            {"lat": -1.2950, "lon": 36.7985, "stop": "Hurlingham"},
            {"lat": -1.2930, "lon": 36.7880, "stop": "Yaya"}
          ]
        },
        {
          "name": "in",
          "path": [
            {"lat": -1.2930, "lon": 36.7880, "stop": "Yaya"},
            {"lat": -1.2950, "lon": 36.7985, "stop": "Hurlingham"},
            {"lat": -1.2920, "lon": 36.8060},
            {"lat": -1.2885, "lon": 36.8150, "stop": "Serena"},
            {"lat": -1.2858, "lon": 36.8250, "stop": "Kencom"}
          ]
        }
      ]
    }
  ]
}

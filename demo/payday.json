{
  "carry_limit": 50000,
  "min_trip": 2000,
  "nearby_km": 3,
  "kiosks": {
    "gikomba": { "place": { "lat": -1.2833, "lon": 36.8394 }, "reserve": 20000, "ceiling": 120000 },
    "ngara": { "place": { "lat": -1.2745, "lon": 36.8263 }, "reserve": 10000, "ceiling": 70000 },
    "kibera": { "place": { "lat": -1.3133, "lon": 36.7876 }, "reserve": 10000, "ceiling": 70000 }
  },
  "runners": {
    "otieno": { "base": { "lat": -1.2864, "lon": 36.8282 } },
    "wanjiru": { "base": { "lat": -1.2676, "lon": 36.8108 } }
  },
  "depots": {
    "equity": { "place": { "lat": -1.285, "lon": 36.825 }, "reach_km": 6, "daily_limit": 60000 }
  }
}

{
  "temperature_c": 21,
  "humidity_percent": 55,
  "compressor_kw": 30,
  "opening_hours": {
    "monday": "07:00-22:00", "tuesday": "07:00-22:00", "wednesday": "07:00-22:00",
    "thursday": "07:00-22:00", "friday": "07:00-23:00", "saturday": "08:00-22:00",
    "sunday": "10:00-16:00"
  },
  "conditions": [
    { "name": "Summer", "temperature_c": 23, "humidity_percent": 60, "compressor_kw": 28 },
    { "name": "Dry spell", "humidity_percent": 35 },
    { "name": "Winter", "temperature_c": 19, "humidity_percent": 40 }
  ],
  "cases": [
    {
      "name": "Milk",
      "setpoint_c": 1, "food_limit_c": 5.5, "cooling_kw": 6,
      "heat_gain_w_per_c": 130, "air_exchange_m3_per_h": 150, "closed_gain_percent": 50,
      "case_kj_per_c": 160, "food_kj_per_c": 1000, "food_lag_minutes": 100,
      "blocking_frost_kg": 16, "heater_kw": 1.5,
      "defrosts": { "per_day": 4, "minutes": 35, "min_gap_minutes": 180 }
    },
    {
      "name": "Yogurt",
      "setpoint_c": 0, "food_limit_c": 5.5, "cooling_kw": 4.5,
      "heat_gain_w_per_c": 100, "air_exchange_m3_per_h": 120, "closed_gain_percent": 50,
      "case_kj_per_c": 120, "food_kj_per_c": 600, "food_lag_minutes": 75,
      "blocking_frost_kg": 12, "heater_kw": 1.2,
      "defrosts": { "per_day": 4, "minutes": 35, "min_gap_minutes": 180 }
    },
    {
      "name": "Cheese",
      "setpoint_c": 3, "food_limit_c": 8.5, "cooling_kw": 4,
      "heat_gain_w_per_c": 95, "air_exchange_m3_per_h": 110, "closed_gain_percent": 50,
      "case_kj_per_c": 110, "food_kj_per_c": 500, "food_lag_minutes": 80,
      "blocking_frost_kg": 14, "heater_kw": 0,
      "defrosts": { "per_day": 6, "minutes": 40, "min_gap_minutes": 120 }
    },
    {
      "name": "Fresh meat",
      "setpoint_c": -1, "food_limit_c": 4.5, "cooling_kw": 6.5,
      "heat_gain_w_per_c": 130, "air_exchange_m3_per_h": 130, "closed_gain_percent": 45,
      "case_kj_per_c": 170, "food_kj_per_c": 800, "food_lag_minutes": 80,
      "blocking_frost_kg": 15, "heater_kw": 2.2,
      "defrosts": { "per_day": 4, "minutes": 30, "min_gap_minutes": 180 }
    },
    {
      "name": "Poultry",
      "setpoint_c": -1, "food_limit_c": 4.5, "cooling_kw": 4.5,
      "heat_gain_w_per_c": 90, "air_exchange_m3_per_h": 90, "closed_gain_percent": 45,
      "case_kj_per_c": 120, "food_kj_per_c": 550, "food_lag_minutes": 80,
      "blocking_frost_kg": 10, "heater_kw": 1.5,
      "defrosts": { "per_day": 4, "minutes": 30, "min_gap_minutes": 180 }
    },
    {
      "name": "Fish",
      "setpoint_c": -2, "food_limit_c": 3.5, "cooling_kw": 3,
      "heat_gain_w_per_c": 55, "air_exchange_m3_per_h": 50, "closed_gain_percent": 60,
      "case_kj_per_c": 80, "food_kj_per_c": 300, "food_lag_minutes": 60,
      "blocking_frost_kg": 7, "heater_kw": 1,
      "defrosts": { "per_day": 4, "minutes": 25, "min_gap_minutes": 180 }
    },
    {
      "name": "Sandwiches",
      "setpoint_c": 2, "food_limit_c": 8.5, "cooling_kw": 3.5,
      "heat_gain_w_per_c": 75, "air_exchange_m3_per_h": 90, "closed_gain_percent": 50,
      "case_kj_per_c": 90, "food_kj_per_c": 200, "food_lag_minutes": 45,
      "blocking_frost_kg": 9, "heater_kw": 0.8,
      "defrosts": { "per_day": 6, "minutes": 25, "min_gap_minutes": 120 }
    },
    {
      "name": "Salads",
      "setpoint_c": 3, "food_limit_c": 8.5, "cooling_kw": 5,
      "heat_gain_w_per_c": 125, "air_exchange_m3_per_h": 140, "closed_gain_percent": 55,
      "case_kj_per_c": 130, "food_kj_per_c": 400, "food_lag_minutes": 50,
      "blocking_frost_kg": 18, "heater_kw": 0,
      "defrosts": { "per_day": 6, "minutes": 40, "min_gap_minutes": 120 }
    }
  ]
}

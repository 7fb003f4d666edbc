{
  "rates": { "single": 100.00, "twin": 140.00, "suite": 250.00 },
  "free_rooms": { "one_per": 6 },
  "unused": { "fee_percent": 50 }
}

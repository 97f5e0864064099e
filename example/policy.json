{ "default_days": 30 }

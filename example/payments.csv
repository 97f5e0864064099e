date,pump,receipt,account,dollars

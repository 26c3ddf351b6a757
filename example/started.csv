bus,inspection,hours_left
101,large,10

# Parking Shared by the Hour

A planning table for the terminal, which fits offices, homes and restaurants into shared parking lots.

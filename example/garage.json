{
  "inspections": {
    "small": {"months": 2, "miles": 6000, "hours": 2},
    "medium": {"months": 6, "miles": 18000, "hours": 4.5},
    "large": {"months": 12, "miles": 36000, "hours": 8}
  },
  "week": {
    "mon": {"pit_hours": 8, "buses_needed": 6},
    "tue": {"pit_hours": 8, "buses_needed": 6},
    "wed": {"pit_hours": 8, "buses_needed": 6},
    "thu": {"pit_hours": 8, "buses_needed": 6},
    "fri": {"pit_hours": 6, "buses_needed": 7},
    "sat": {"pit_hours": 0, "buses_needed": 4},
    "sun": {"pit_hours": 0, "buses_needed": 3}
  },
  "special_days": {
    "2027-01-18": {"pit_hours": 0, "buses_needed": 3}
  },
  "min_daily_miles": 60
}

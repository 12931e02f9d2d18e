# Riverside Unified, 2026-27
covers 2026-08-24 to 2027-06-11

2026-09-07                # Labor Day
2026-11-11                # Veterans Day
2026-11-25 to 2026-11-27  # Thanksgiving
2026-12-21 to 2027-01-01  # Winter break
2027-01-18                # Martin Luther King Jr. Day
2027-02-15                # Presidents' Day
2027-03-29 to 2027-04-02  # Spring break
2027-05-31                # Memorial Day

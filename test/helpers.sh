# The setup that the scripts share.

# Prints ten years of hq's readings for 20 sources, on the first 28 days of each month. Each has the
# day of the month as its value, and $1 as its reason.
ten_years_of_readings() {
  awk -v reason="$1" 'BEGIN {
    for (source = 1; source <= 20; source++)
      for (year = 2017; year <= 2026; year++)
        for (month = 1; month <= 12; month++)
          for (day = 1; day <= 28; day++)
            printf "hq: use s%d %d-%02d-%02d %d %s\n", source, year, month, day, day, reason
  }'
}

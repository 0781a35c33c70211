expect duration(423.0) == "0.42 s"
expect duration(-12_340.0) == "12.3 s"
expect duration(59_990.0) == "1 min"
expect duration(252_400.0) == "4 min 12 s"
expect duration(3_599_900.0) == "1 h"
expect duration(7_500_000.0) == "2 h 5 min"
expect duration(90_000_000.0) == "1 d 1 h"
expect duration(1.76e12) == "55.8 years"
expect signed(-1500.0) == "−1.50 s" and signed(1500.0) == "+1.50 s" and signed(-2.0) == "0.00 s"
expect listed(["a"]) == "a" and listed(["a", "b", "c"]) == "a, b and c"
expect date(-1) == "31 Dec 1969"
expect period(hour, hour + 5) == "1 Jan 01:00"
expect period(hour, 2 * hour) == "1 Jan 01:00 – 02:00"
expect period(hour, 31 * day) == "1 Jan 01:00 – 1 Feb 00:00"

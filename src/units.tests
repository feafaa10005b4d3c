import cli

expect [0.0, 0.0012344, 1.5, 999.94, 123_456.7, 2.5e-7, 1e-300].map(number)
  == ["0", "0.001234", "1.500", "999.9", "123457", "2.500e-7", "<1e-12"]

expect [0.5, 812.34, 40_000.0, 3.6e9].map(estimated_time)
  == ["0.5000us", "812.3us", "40.00ms", "3600s"]

expect [0s, 999us, 1ms, 1050us, 10s, 1_000_001us].map(exact_time)
  == ["0us", "999us", "1ms", "1.05ms", "10s", "1.000001s"]

expect [0.0, 1e-9, 0.1234, 0.99999, 1.0].map(percent)
  == ["0.00%", "<0.01%", "12.34%", ">99.99%", "100.00%"]

expect [share(0, 3), share(2, 3), share(9999, 10_000), share(1 << 62, (1 << 62) + 1), share(7, 7)]
  == ["0.00%", "66.67%", "99.99%", ">99.99%", "100.00%"]

data Setting { timeout: Duration }
Setting is cli.Cli

test "a printed timeout reads back as an option" (time: Duration) {
  expect cli.parse<Setting>("test", ["--timeout", exact_time(time.abs())]).timeout == time.abs()
}

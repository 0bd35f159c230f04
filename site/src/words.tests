expect [0, 11, 12, 1499].map(ticks => clock_text(ticks)) == ["0.0 s", "0.0 s", "0.1 s", "12.4 s"]

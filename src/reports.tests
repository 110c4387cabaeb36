expect Units.readable.show(1536) == "1.5 KiB" and Units.bytes.show(1536) == "1536"
expect Units.readable.show(1 << 62) == "4.0 EiB" and Units.readable.show(i128(1) << 65) == "32 EiB"
expect shown_path("a\nb") == "a\u{fffd}b" and shown_path("") == "."
expect [59.9s, 61s, 3725s, 50h].map(time => shown_time(time)) == ["59s", "1m 1s", "1h 2m", "2d 2h"]

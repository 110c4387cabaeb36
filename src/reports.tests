expect Units.readable.show(1536) == "1.5 KiB" and Units.bytes.show(1536) == "1536"
expect Units.readable.show(1 << 62) == "4.0 EiB" and Units.readable.show(i128(1) << 65) == "32 EiB"
expect shown_path("a\nb") == "a\u{fffd}b" and shown_path("") == "."

# Notes

## Rules that must always hold
1. My readings, events included, are identical however I divide the samples into blocks.
2. One channel's samples never show on another channel, in its levels or its events.
3. After I start a frame, `feed` deals from channel 0, and the call itself changes no reading or event.
4. The bar rises and falls at the speeds that I chose, and one bad sample, which is a NaN or an infinity, can't jam it.
5. A held peak is never below a sample that arrived within its hold time.
6. A stretch under the gate is left out of my long-term level's average, and one at or below my noise floor never changes that level at all.
7. After I restart a channel, its long-term level is always exactly what a new meter with the same settings would show for only that channel's later samples. The restart changes no other reading and no event, then or later.
8. Each run of overloaded samples is counted exactly once, and is in exactly one event. Each event's start, length, peak and runs are exact.
9. An overload stays latched until I clear it. There's a worst event exactly when the latch is closed, however many events have come since.
10. Once an event is over, it never changes.
11. A run that's counted after I end an event never joins that event. The end changes no `bar`, `rms`, `peak` or `long_term` in any reading, then or later, and nothing on another channel.
12. A hold, stretch or gap that comes to a whole number of samples is counted as that many.
13. No sample can stop or hang my program, and nor can a channel count outside 1 to 65,535, which is refused by name.

## Other rules
- The gate is judged to within 0.5 dB for a channel's first 10^12 stretches, which is 12,000 years at 400 ms. A `gate_db` of infinity turns it off.
- A run is counted as soon as it reaches `overload_run` samples, even if a clear came partway there. A change of sign doesn't end it.
- Sample numbers and an event's count of runs stop at the largest Int, 2^63 - 1, and don't panic.
- If several settings are bad, the refusal names the first of them in this order: `channels`, `sample_rate`, `attack`, `release`, `averaging`, `peak_release`, `overload_level`, `overload_run`, `noise_floor`, `gate_db`, `events_kept`, `peak_hold`, `stretch`, `event_gap`.

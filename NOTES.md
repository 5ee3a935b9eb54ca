# Notes

## Rules that must always hold
1. My readings, events included, are identical however I divide the samples into blocks.
2. A held peak is never below a sample that arrived within its hold time.
3. Each run of overloaded samples is counted exactly once.
4. An overload stays latched until I clear it.
5. A stretch under the gate is left out of my long-term level's average, and one at or below the noise floor has no effect on that level at all.
6. The bar rises and falls at the speeds that I chose, and one bad sample, which is a NaN or an infinity, can't jam it.
7. One channel's samples never show on another channel, in its levels or its events.
8. No sample can stop or hang my program.
9. A channel count outside 1 to 65,535 is refused by name, and never stops my program.
10. After I restart a channel, its long-term level is always exactly what a new meter with the same settings would show for only that channel's later samples.
11. A restart changes no other reading and no event, then or later.
12. Every counted run is in exactly one event, and each event's start, length, peak and runs are exact.
13. Once an event is over, it never changes.
14. There's a worst event exactly when the latch is closed, however many events have come since.
15. A run that's counted after I end an event never joins that event.
16. Ending an event changes no `bar`, `rms`, `peak` or `long_term` in any reading, then or later, and nothing on another channel.
17. After I start a frame, `feed` deals from channel 0, and the call itself changes no reading or event.
18. A stretch at or below my noise floor never changes my long-term level.
19. A hold, stretch or gap that comes to a whole number of samples is counted as that many.

## Other rules
- The bar follows each sample's magnitude, so a wave's height on it depends on the attack and release. A sine of amplitude 1 reads 0.93 by default, 0.64 if the two are equal, and 0.21 if they're swapped.
- Stretches follow one another from a channel's first sample, or its first since a restart, and don't overlap. So one that's partly a pause counts for less, and the unfinished one doesn't count yet.
- "Far quieter" is more than `gate_db` under the mean power of the stretches that are above the noise floor. So a motor that runs at 1 and idles at 0.1 reads 1 if it idles 8 times as long as it runs, and 0.32 at 10 times, unless `noise_floor` is set.
- The gate is judged to within 0.5 dB for a channel's first 10^12 stretches, which is 12,000 years at 400 ms. A `gate_db` of infinity turns it off.
- A run is counted as soon as it reaches `overload_run` samples, even if a clear came partway there. A change of sign doesn't end it.
- The count of overloads stops at the largest Int, 2^63 - 1, and doesn't panic. At 48 kHz that takes 12 million years without a clear.
- Sample numbers stop at the largest Int too, as does an event's count of runs, so events are exact for a channel's first 2^63 - 1 samples. At 48 kHz that's 6 million years.
- Only samples move time on, so a channel's last event may never be over if I stop feeding it and don't end it.
- An end doesn't cut a run in two, nor a burst that's still too short to be a run. If that burst becomes one, it begins a new event, whose `start` is before the end.
- `feed_channel` doesn't change whose turn it is in `feed`.
- If `channels` and another setting are both bad, the refusal names `channels`.
- A refusal names `event_gap` only if all the other settings are good.

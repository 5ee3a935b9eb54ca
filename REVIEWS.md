# Reviews

## 2027-01-08, at b7cc50a
**No bug found.**

### What I tried
All of it went through a separate program that added the package.
- 200,000 readings, with their logs and worst events, against a model that I wrote in Python. They came from 4,000 random mixes of feeds, clears, restarts and ends, at 0.5 Hz to 2 MHz. Those had empty blocks, part frames, tied peaks, NaNs, infinities, tiny and huge units, logs of 1 to 256 events and gates from 0 dB to infinity. All agreed, within README.md's margins for the hold and the gate.
- Rates from the smallest F64 to 1e308, the longest times and the longest `overload_run`. Each worked or was refused by name.
- Time: an hour of 48 kHz stereo took 4 s. A long silence, subnormal samples and an event each half cycle were about as fast for each sample. The slowest was a stretch of one sample, at about 33 ns a sample.
- Memory: 65,535 channels took 378 MB by default, 885 MB with 256 events each, and 2.4 GB with a `gate_db` of 1,000, which fits README.md.

### For the owner to decide
Each of these follows README.md or NOTES.md, but could hurt a user. The rate is 1,000 Hz, and the other settings are the defaults unless given.

1. **Should an end cut a run in two?** This is NOTES.md's open question. Feed 0, 2 and end. The event isn't over, though the ticket says "at once", so README.md's loop never prints it if that was the last take. Then clear, feed the next take, 9, 9, 0, and end. That take clipped at 9, but its `overloads` and `events` are 0, with the latch closed, and the first take's event now has the peak of 9. It goes the other way too: feed 0, 9, end, clear, and feed 2, 0, 3, 0. The worst event has a peak of 9, though this take reached only 3.
2. **Should short bursts in two takes add up to a run?** With `overload_run` 3, feed 0, 9, 2, end, clear, and feed 2, 0. Neither take has a run, but the second shows an overload, a closed latch and an event whose peak is the first take's 9.
3. **Should a pause be able to lower the gate?** Feed a minute of 1 and a minute of 0.2, and `long_term` is 1. Add a minute's pause at 0.001, and it's 0.72. The pause is left out, but it lowers the mean that sets the gate, which lets the 0.2 in. That follows the definition of "far quieter" that you confirmed, so I don't call it a bug. But NOTES.md's rule 5 says that pauses under the gate don't drag the level down, so one of the two needs to change. README.md advises `noise_floor` only for a source that idles nearly all the time, and this one idles for a third of it. With a `noise_floor` of 0.01, or a pause of exact zeros, it stays 1.
4. **Should the level of short bursts depend on when they start?** Repeat 400 ms of 0.5 and 1.6 s of zeros, and `long_term` is 0.5. Put 200 ms of zeros first, and it's 0.35, since each burst then straddles two stretches.
5. **Should `noise_floor: 0.1` leave out idling at 0.1?** With that floor, 4 s of 1 and 40 s of 0.1 read 0.32, just as with no floor. The sample is an F32 and the floor is an F64. NOTES.md explains it, but README.md says only "at or below".

### What's called proved
I read each sentence of README.md's list against its claims, and tried three slips in a scratch copy. All 101 claims were still proved after each. I didn't run the tests on them.
- Making 3 ms at 1,000 Hz four samples. The claims allow the hold and the gap a whole extra sample, which "give or take one part in 10^14" didn't make plain. The committed code does so at a few odd rates: at 1.1 Hz, a gap of 50 s is 56 samples, as the F64 nearest to 1.1 is just above it.
- Showing an infinite `bar` whenever the latch is closed. The law on NaNs and infinities covers the values that the meter keeps, and not the reading that's made from them.
- A clear that keeps `events` and an earlier worst event. README.md already calls those only tested.

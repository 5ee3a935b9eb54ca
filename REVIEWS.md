# Reviews

## 2027-01-08, at b7cc50a
**No bug found.**

### What I tried
All of it went through a separate program that added the package.
- 200,000 readings, with their logs and worst events, against a model that I wrote in Python. They came from 4,000 random mixes of feeds, clears, restarts and ends, at 0.5 Hz to 2 MHz. Those had empty blocks, part frames, tied peaks, NaNs, infinities, tiny and huge units, logs of 1 to 256 events and gates from 0 dB to infinity. All agreed, within README.md's margins for the hold and the gate.
- Rates from the smallest F64 to 1e308, the longest times and the longest `overload_run`. Each worked or was refused by name.
- Time: an hour of 48 kHz stereo took 4 s. A long silence, subnormal samples and an event each half cycle were about as fast for each sample. The slowest was a stretch of one sample, at about 33 ns a sample.
- Memory: 65,535 channels took 378 MB by default, 885 MB with 256 events each, and 2.4 GB with a `gate_db` of 1,000, which fits README.md.

### For the owner to decide
Each of these follows README.md or NOTES.md, but could hurt a user. The rate is 1,000 Hz, and the other settings are the defaults unless given.

1. **Should an end cut a run in two?** This is NOTES.md's open question. Feed 0, 2 and end. The event isn't over, though the ticket says "at once", so README.md's loop never prints it if that was the last take. Then clear, feed the next take, 9, 9, 0, and end. That take clipped at 9, but its `overloads` and `events` are 0, with the latch closed, and the first take's event now has the peak of 9. It goes the other way too: feed 0, 9, end, clear, and feed 2, 0, 3, 0. The worst event has a peak of 9, though this take reached only 3.
2. **Should short bursts in two takes add up to a run?** With `overload_run` 3, feed 0, 9, 2, end, clear, and feed 2, 0. Neither take has a run, but the second shows an overload, a closed latch and an event whose peak is the first take's 9.
3. **Should a pause be able to lower the gate?** Feed a minute of 1 and a minute of 0.2, and `long_term` is 1. Add a minute's pause at 0.001, and it's 0.72. The pause is left out, but it lowers the mean that sets the gate, which lets the 0.2 in. That follows the definition of "far quieter" that you confirmed, so I don't call it a bug. But NOTES.md's rule 5 says that pauses under the gate don't drag the level down, so one of the two needs to change. README.md advises `noise_floor` only for a source that idles nearly all the time, and this one idles for a third of it. With a `noise_floor` of 0.01, or a pause of exact zeros, it stays 1.
4. **Should the level of short bursts depend on when they start?** Repeat 400 ms of 0.5 and 1.6 s of zeros, and `long_term` is 0.5. Put 200 ms of zeros first, and it's 0.35, since each burst then straddles two stretches.
5. **Should `noise_floor: 0.1` leave out idling at 0.1?** With that floor, 4 s of 1 and 40 s of 0.1 read 0.32, just as with no floor. The sample is an F32 and the floor is an F64. NOTES.md explains it, but README.md says only "at or below".

### What's called proved
I read each sentence of README.md's list against its claims, and tried three slips in a scratch copy. All 101 claims were still proved after each. I didn't run the tests on them.
- Making 3 ms at 1,000 Hz four samples. The claims allow the hold and the gap a whole extra sample, which "give or take one part in 10^14" didn't make plain. The committed code does so at a few odd rates: at 1.1 Hz, a gap of 50 s is 56 samples, as the F64 nearest to 1.1 is just above it.
- Showing an infinite `bar` whenever the latch is closed. The law on NaNs and infinities covers the values that the meter keeps, and not the reading that's made from them.
- A clear that keeps `events` and an earlier worst event. README.md already calls those only tested.

## 2027-01-08, at 30da1d7
**No bug found.** This review looked where the one above didn't, and left out what's called proved.

### What I tried
- Other targets: a caller built as JavaScript and as Wasm, and a second Wasm meter that was fed one sample at a time. Over 3,000 random mixes of settings and calls, all three gave the same 288,750 readings, logs and worst events, bit for bit.
- Known answers: sines at 8 to 192 kHz, NOTES.md's figures for a sine and an idling motor, and `decibels`. Every hold from 0 to 700 samples, with the peak at each place in a slot, was never short or more than 1/32 over.
- Order and ties: 3,000 sets of stretches with many equal levels each gave the same `long_term` shuffled, rising and falling.
- Time, changing one thing at a time: a sample took 8 to 20 ns with up to 1,024 channels, and 40 to 130 ns with 65,535. The slowest was 0.9 µs, with a stretch of one sample and a level that always rises. A reading took 0.4 µs, or 8 µs with a `gate_db` of 3,200. One channel took 4.5 billion samples and 525 million events with no slowing or drift.
- As a user: `stet release`, `stet publish` to a scratch folder, the demo, a copy of a meter, and a `must not panic` program that ends, clears and restarts every channel in a loop. All worked.

### For the owner to decide
These carry on from the five above, which are still open. Each follows README.md, NOTES.md or a ticket, but could hurt a user. The rate is 1,000 Hz, and the other settings are the defaults unless given.

6. **Should there be a way to start the next take on channel 0?** With two channels, `feed` 0, 0, 0, as from a file that was cut short partway through a frame. End, clear and restart both channels, and `feed` the next take, 2, 0, 0, 0. Its left channel clipped, but channel 1 shows the overload and channel 0 shows none. The channels stay swapped from then on. You asked that an end leave the turn alone, but no call shows or resets it, so the user has to count samples. README.md's "Between takes" doesn't say that a take must end on a whole frame.
7. **Is a huge finite sample a "bad sample" under rule 6?** Feed 5 s of 0.5, one sample of 2^127, which is 0.5 with one bit flipped, and then more of 0.5. `bar` stays above full scale for 26 s, `peak` for 46 s and `rms` for 51 s, even after a clear and a restart. An infinity in its place would be silence to `bar` and `rms`. You confirmed that samples aren't capped, but rule 6 says that one bad sample can't jam the bar, and README.md warns only about `long_term`.
8. **May `long_term` depend on the samples' unit?** Feed 4 s of 1, 20 s of 0.1 and 20 s of 0.104, and it's 0.317. Feed the same times 32,768, and it's 0.419 times 32,768, which is the exact answer. The gate is at 0.1002, so both are within README.md's "judged to within 0.5 dB". But that margin is on the gate, and the two levels are 2.4 dB apart.
9. **Should the end of a take count toward its level?** Feed 400 samples of 0.1 and 399 of 0.9, and end. `long_term` is 0.1, where one more sample of 0.9 would make it 0.9. A restart then drops those 399 for good. NOTES.md says that the unfinished stretch doesn't count yet, but README.md calls it "the rms of everything", and doesn't list that among what's left out.
10. **Should README.md's advice on 16-bit audio cover 24-bit too?** Feed 100 samples of 8388607/8388608, which is 24-bit audio clipped at the top, and the latch stays open. It needs the same change to `overload_level`.

One limit that nothing rules out: a Stet wrapper can't export `Reading`, `Event` or `InvalidSetting` to Python, as the build says that they're in a private module. The same wrapper builds for JavaScript and Wasm.
